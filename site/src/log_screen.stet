// Where an operator logs a night, or corrects its log.
import editing { Draft }
import locale
import router
import text_search
import time { Date }
import widgets/combobox { MultiSelect, Option }
import ../../src/conditions
import ../../src/desk { Summary }
import ../../src/faults
import ../../src/night_log
import ./condition_picker { awaited, ConditionPicker }
import ./labels { ConditionTags }
import ./layout { Shell }

// A fault's own screen links here with its number as `came_back`, which starts out ticked.
view LogScreen(date: Date, came_back: Int? = none) at "/nights/{date}/log" in Shell {
  live entry = await Server.night_log.entry(date)
  live catalog = await Server.conditions.list()
  live all_faults = await Server.faults.all()
  live known = @all_faults.filter(fault => fault.first_seen <= date)
  live first_ticks = if came_back is some(number) and not @entry.came_back.has(number) {
    @entry.came_back + [number]
  } else {
    @entry.came_back
  }

  var draft = Draft.of(@entry).preset((edit new) => new.came_back.set(@first_ticks))

  <title>"Log the night of {locale.date(date)}"</title>
  <main class="flow narrow">
    <hgroup>
      <h1>"Log the night"</h1>
      <p>"{locale.date(date, :full)}, from 18:00 until 07:00"</p>
    </hgroup>
    <form
      edits={edit @draft}
      key="{date}"
      on.submit={
        await Server.night_log.save(date, form)
        router.push("/nights/{date}")
      }
    >
      <fieldset>
        <legend>"What did the telescope work in?"</legend>
        <p class="muted">
          "Tick only what really happened, since these decide which repairs were tested."
        </p>
        <ConditionPicker catalog={@catalog} in_use={@entry.conditions + awaited(@known)}>
          view checkbox(condition) {
            <input type="checkbox" checked={edit @draft.conditions} value={condition.id}/>
          }
        </ConditionPicker>
      </fieldset>
      <Recurrences
        came_back={edit @draft.came_back}
        date={date}
        known={@known}
        first_ticks={@first_ticks}
      />
      <label>"Notes" <textarea rows="3" value={edit @draft.notes}></textarea></label>
      <footer>
        <button class="primary">"Save the log"</button>
        <button type="button" on.click={router.push("/nights/{date}")}>"Cancel"</button>
      </footer>
    </form>
  </main>
}

// The repairs that await proof each get a box, so that none is passed over. There may be hundreds
// of other faults, so those are found by typing.
view Recurrences(
  edit came_back: Draft<List<Int>>,
  date: Date,
  known: [Summary],
  first_ticks: [Int],
) {
  var typed = ""
  live ticked = @came_back.value() else []
  live boxed = known.filter(fault => fault.stage is :waiting or first_ticks.has(fault.number))
  live others = known.filter(fault => not @boxed.any(it => it.number == fault.number))

  fn choose_others(chosen: [Option]) {
    kept = @ticked.filter(number => @boxed.any(fault => fault.number == number))
    @came_back.set(kept + chosen.filter_map(option => option.value.to_int()))
  }

  <fieldset>
    <legend>"Did a known fault come back?"</legend>
    for fault in @boxed {
      <label class="fault">
        <input
          type="checkbox"
          aria-label="{option_for(fault).label} came back"
          checked={edit @came_back}
          value={fault.number}
        />
        <span>{option_for(fault).label}</span>
        <ConditionTags conditions={fault.conditions}/>
      </label>
    }
    <div class="others">
      <label for="other-faults">"Any other known fault"</label>
      <MultiSelect
        id="other-faults"
        placeholder="Search by title or number"
        chosen={@others.filter(fault => @ticked.has(fault.number)).map(option_for)}
        options={@others.map(option_for).filter(it => text_search.contains(it.label, @typed))}
        on.search={@typed = value}
        on.change={choose_others(value)}
      />
    </div>
    for fault in known if @ticked.has(fault.number) {
      if fault.repaired is some(repair) and date < repair.fails_from {
        <p class="alert warning">
          "F-{fault.number} was repaired after this night, so this won't reopen it. If it has come back since, log that for {locale.date(repair.fails_from)} or later."
        </p>
      }
    }
  </fieldset>
}

fn option_for(fault: Summary) -> Option {
  Option { value: "{fault.number}", label: "F-{fault.number} {fault.title}" }
}
