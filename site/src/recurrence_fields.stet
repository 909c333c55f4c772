// The part of a night's form that says which faults came back.
import editing { Draft }
import time { Date }
import widgets/combobox { MultiSelect, Option }
import ../../share/sightings
import ../../src/desk { Summary }
import ../../src/records { Notes }
import ./fault_search
import ./labels { ConditionTags, option_for, too_early_to_reopen }

// The repairs that await proof each get a box, so that none is passed over, and so do the faults in
// the `saved` log. There may be hundreds of others, so those are picked in a search.
pub view RecurrenceFields(
  edit came_back: Draft<List<Int>>,
  edit reason: Draft<Notes>,
  edit search: Text,
  date: Date,
  known: [Summary],
  saved: [Int],
) {
  live ticked = @came_back.value() else []
  live boxed = known.filter(fault => has_box(fault, saved))
  live duplicates = Map.of(known, fault => (fault.number, fault.duplicate_of))

  fn pick(chosen: [Int]) {
    var numbers = @ticked.filter(number => @boxed.any(fault => fault.number == number))
    for choice in chosen {
      // One that has become a duplicate since it was picked stays until the operator replaces it.
      number = if @ticked.has(choice) {
        choice
      } else {
        logged_as(@duplicates, choice) else continue
      }

      if not numbers.has(number) { numbers.push(number) }
    }

    @came_back.set(numbers)
  }

  fn replace_duplicate(duplicate: Int, original: Int) {
    @came_back.set(
      @ticked.filter(number => number != duplicate and number != original) + [original]
    )
  }

  <fieldset>
    <legend>"Did a known fault come back?"</legend>
    for fault in @boxed { <FaultBox came_back={edit @came_back} fault={fault}/> }
    <OtherFaults
      search={edit @search}
      picked={known.filter(fault => @ticked.has(fault.number) and not has_box(fault, saved))}
      known={known}
      duplicates={@duplicates}
      on.pick={pick(value)}
    />
  </fieldset>
  <Warnings
    date={date}
    known={known}
    ticked={@ticked}
    saved={saved}
    duplicates={@duplicates}
    on.replace={replace_duplicate(value.0, value.1)}
  />

  // It stays while it has words in it, since too many would stop the form.
  if saved.any(number => not @ticked.has(number)) or not @reason.text().is_empty() {
    <label>"Reason for striking out" <textarea rows="2" value={edit @reason}></textarea></label>
    <p class="muted">
      "A recurrence that's struck out stays in its fault's history, with this reason."
    </p>
  }
}

fn has_box(fault: Summary, saved: [Int]) -> Bool {
  fault.stage is :waiting or saved.has(fault.number)
}

view FaultBox(edit came_back: Draft<List<Int>>, fault: Summary) {
  <label class="fault">
    <input
      type="checkbox"
      aria-label="{option_for(fault).label} came back"
      checked={edit @came_back}
      value={fault.number}
    />
    <span>{option_for(fault).label}</span>
    <ConditionTags conditions={fault.conditions}/>
  </label>
}

// ## The search

// It finds the faults that have boxes too.
view OtherFaults(
  edit search: Text,
  picked: [Summary],
  known: [Summary],
  duplicates: Duplicates,
  on.pick: List<Int>,
) {
  <div class="others">
    <label for="other-faults">"Any other known fault"</label>
    <MultiSelect
      id="other-faults"
      placeholder="Search by title or number"
      chosen={picked.map(option_for)}
      options={known
        .filter(fault => fault_search.finds(@search, fault))
        .filter_map(fault => offer(fault, known, duplicates))}
      on.search={@search = value}
      on.change={on.pick(value.filter_map(option => option.value.to_int()))}
    />
  </div>
}

// A duplicate's option names the fault that picking it will log.
fn offer(fault: Summary, known: [Summary], duplicates: Duplicates) -> Option? {
  option = option_for(fault)
  if fault.duplicate_of is none { return option }
  number = try logged_as(duplicates, fault.number)
  original = try known.first_where(it => it.number == number)
  Option { ..option, label: "{option.label} (duplicate of {option_for(original).label})" }
}

// By each fault's number, the fault that it's shown as a duplicate of.
type Duplicates = Map<Int, Int?>

fn logged_as(duplicates: Duplicates, number: Int) -> Int? {
  sightings.logged_as(number, it => try duplicates.get(it))
}

// ## Warnings

// `on.replace` is given a duplicate, and the fault to log in its place.
view Warnings(
  date: Date,
  known: [Summary],
  ticked: [Int],
  saved: [Int],
  duplicates: Duplicates,
  on.replace: (Int, Int),
) {
  for fault in known if fault.duplicate_of is not none and ticked.has(fault.number) {
    original = logged_as(duplicates, fault.number) else continue

    <p class="alert warning duplicate">
      <span>"F-{fault.number} has been withdrawn as a duplicate of F-{original}."</span>
      <button type="button" class="small" on.click={on.replace((fault.number, original))}>
        "Log F-{original} in place of F-{fault.number}"
      </button>
    </p>
  }
  for fault in known {
    is_ticked = ticked.has(fault.number)
    if caution(fault, date, is_ticked, was_saved: saved.has(fault.number)) is some(text) {
      <p class="alert warning">{text}</p>
    }
  }
}

// Points out a tick that may not do what the operator expects. A colleague may have saved a
// recurrence since this form was opened, so leaving one out isn't always deliberate.
fn caution(fault: Summary, date: Date, is_ticked: Bool, was_saved: Bool) -> Text? {
  if was_saved and not is_ticked {
    return "The saved log says that F-{fault.number} came back. Tick it, unless that was a mistake."
  }

  if is_ticked and not was_saved { too_early_to_reopen(fault, date) } else { none }
}
