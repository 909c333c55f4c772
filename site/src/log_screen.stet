// Where an operator logs a night, or corrects its log.
import calls
import drafts
import editing { Draft }
import locale
import router
import time { Date }
import widgets/combobox { MultiSelect, Option }
import ../../share/sightings
import ../../src/conditions
import ../../src/desk { Summary }
import ../../src/faults
import ../../src/log_form
import ../../src/night_log
import ./condition_picker { awaited, ConditionPicker }
import ./fault_search
import ./labels { ConditionTags, option_for, too_early_to_reopen }
import ./layout { Shell }
import ./span_fields { HoursHint, SpanFields }

view LogScreen(date: Date) at "/nights/{date}/log" in Shell {
  live entry = await Server.log_form.entry(date)
  live phase = await Server.log_form.phase(date)
  live still_needed = await Server.log_form.still_needed(date)
  live catalog = await Server.conditions.list()
  live all_faults = await Server.faults.all()
  live known = @all_faults.filter(fault => fault.first_seen <= date)
  var draft = Draft.of(@entry)
  var search = ""
  live saved_ticks = @entry.ticks.filter(tick => tick.spans is not none).map(tick => tick.condition)
  live ticked =
    @draft.ticks.filter(tick => tick.spans.is_on()).filter_map(tick => tick.condition.value())
  live in_use = @saved_ticks + @ticked + awaited(@known) + @still_needed
  live is_striking =
    @entry.came_back.any(number => not (@draft.came_back.value() else []).has(number))

  // An unticked condition keeps its spans in case that was a slip, but only the finished ones.
  fn drop_unfinished_spans(i: Int) { @draft.ticks[i].spans.retain(row => row.value() is not none) }

  <title>"Log the night of {locale.date(date)}"</title>
  <main class="flow narrow">
    <hgroup>
      <h1>"Log the night"</h1>
      <p>"{locale.date(date, :full)}, from 18:00 until 07:00"</p>
    </hgroup>
    <form
      edits={edit @draft}
      key="{date}"
      on.submit={
        // Otherwise the fault that these words name would be logged as quiet.
        if not @search.is_blank() {
          fail calls.invalid("Under “Any other known fault”, pick a fault or clear the search.")
        }

        await Server.night_log.save(date, form)
        router.push("/nights/{date}")
      }
    >
      <fieldset>
        <legend>"What did the telescope work in?"</legend>
        <p class="muted">
          "Tick only what really happened, since these decide which repairs were tested."
        </p>
        <ConditionPicker catalog={@catalog} in_use={@in_use}>
          view checkbox(condition) {
            if @draft.ticks.find_where(tick => tick.condition.value() == condition.id) is some(i) {
              <input
                type="checkbox"
                checked={edit @draft.ticks[i].spans}
                on.change={if checked { drop_unfinished_spans(i) }}
              />
            }
          }
        </ConditionPicker>
        <HoursHint/>
        for condition in @catalog if @ticked.has(condition.id) {
          i = @draft.ticks.find_where(tick => tick.condition.value() == condition.id) else continue
          <SpanFields spans={edit @draft.ticks[i].spans} condition={condition}/>
        }
      </fieldset>
      <Recurrences
        came_back={edit @draft.came_back}
        search={edit @search}
        known={@known}
        saved={@entry.came_back}
      />
      for fault in @known {
        is_ticked = (@draft.came_back.value() else []).has(fault.number)
        if caution(fault, date, is_ticked, was_saved: @entry.came_back.has(fault.number))
            is some(text) {
          <p class="alert warning">{text}</p>
        }
      }
      // It stays while it has words in it, since too many would stop the form.
      if @is_striking or not @draft.reason.text().is_empty() {
        <label>
          "Reason for striking out"
          <textarea rows="2" value={edit @draft.reason}></textarea>
        </label>
        <p class="muted">
          "A recurrence that's struck out stays in its fault's history, with this reason."
        </p>
      }
      <label>"Notes" <textarea rows="3" value={edit @draft.notes}></textarea></label>
      if @phase is :too_early {
        <p class="alert warning">
          "This night will need saving again, from 05:00 on, to sign it off. Until then it's no proof of a repair, though a recurrence counts at once."
        </p>
      } else {
        <p class="muted">
          "Saving signs this night off in your name, even if nothing has changed."
        </p>
      }
      if @phase is not :over {
        <p class="alert warning">
          "Only whole minutes before the sign-off count as proof. To count later ones, save again once they've passed, even if nothing has changed."
        </p>
      }
      <drafts.Autosave name="night log"/>
      <footer>
        <button class="primary">"Save the log"</button>
        <button
          type="button"
          on.click={
            form.reset()
            router.push("/nights/{date}")
          }
        >
          "Cancel"
        </button>
      </footer>
    </form>
  </main>
}

// Points out a tick that may not do what the operator expects. A colleague may have saved a
// recurrence since this form was opened, so leaving one out isn't always deliberate.
fn caution(fault: Summary, date: Date, is_ticked: Bool, was_saved: Bool) -> Text? {
  if was_saved and not is_ticked {
    return "The saved log says that F-{fault.number} came back. Tick it, unless that was a mistake."
  }

  if is_ticked and not was_saved { too_early_to_reopen(fault, date) } else { none }
}

// The repairs that await proof each get a box, so that none is passed over. There may be hundreds
// of other faults, so those are found by typing. The search finds the ones with boxes too.
view Recurrences(
  edit came_back: Draft<List<Int>>,
  edit search: Text,
  known: [Summary],
  saved: [Int],
) {
  live ticked = @came_back.value() else []
  live boxed = known.filter(fault => fault.stage is :waiting or saved.has(fault.number))
  live others = known.filter(fault => not @boxed.any(it => it.number == fault.number))

  live duplicates = Map.of(known, fault => (fault.number, fault.duplicate_of))

  fn logged_as(number: Int) -> Int? { sightings.logged_as(number, it => try @duplicates.get(it)) }

  // A duplicate's option names the fault that picking it will log.
  fn offer(fault: Summary) -> Option? {
    option = option_for(fault)
    if fault.duplicate_of is none { return option }
    number = try logged_as(fault.number)
    original = try known.first_where(it => it.number == number)
    Option { ..option, label: "{option.label} (duplicate of {option_for(original).label})" }
  }

  fn choose(chosen: [Option]) {
    var numbers = @ticked.filter(number => @boxed.any(fault => fault.number == number))
    for picked in chosen.filter_map(option => option.value.to_int()) {
      // One that has become a duplicate since it was picked stays until the operator replaces it.
      number = if @ticked.has(picked) { picked } else { logged_as(picked) else continue }
      if not numbers.has(number) { numbers.push(number) }
    }

    @came_back.set(numbers)
  }

  fn replace_duplicate(duplicate: Int, original: Int) {
    @came_back.set(
      @ticked.filter(number => number != duplicate and number != original) + [original]
    )
  }

  <fieldset>
    <legend>"Did a known fault come back?"</legend>
    for fault in @boxed {
      <label class="fault">
        <input
          type="checkbox"
          aria-label="{option_for(fault).label} came back"
          checked={edit @came_back}
          value={fault.number}
        />
        <span>{option_for(fault).label}</span>
        <ConditionTags conditions={fault.conditions}/>
      </label>
    }
    <div class="others">
      <label for="other-faults">"Any other known fault"</label>
      <MultiSelect
        id="other-faults"
        placeholder="Search by title or number"
        chosen={@others.filter(fault => @ticked.has(fault.number)).map(option_for)}
        options={known
          .filter(fault => fault_search.finds(@search, fault))
          .filter_map(fault => offer(fault))}
        on.search={@search = value}
        on.change={choose(value)}
      />
    </div>
    for fault in @others if @ticked.has(fault.number) and fault.duplicate_of is not none {
      original = logged_as(fault.number) else continue

      <p class="alert warning duplicate">
        <span>"F-{fault.number} has been withdrawn as a duplicate of F-{original}."</span>
        <button type="button" class="small" on.click={replace_duplicate(fault.number, original)}>
          "Log F-{original} in place of F-{fault.number}"
        </button>
      </p>
    }
  </fieldset>
}
