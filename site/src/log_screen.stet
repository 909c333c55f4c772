// Where an operator logs a night, or corrects its log.
import editing { Draft }
import locale
import router
import text_search
import time { Date }
import widgets/combobox { MultiSelect, Option }
import ../../src/conditions
import ../../src/desk { Summary }
import ../../src/faults
import ../../src/night_log
import ./condition_picker { ConditionPicker }
import ./labels { ConditionTags }
import ./layout { Shell }

view LogScreen(date: Date) at "/nights/{date}/log" in Shell {
  live entry = await Server.night_log.entry(date)
  live catalog = await Server.conditions.list()
  live all_faults = await Server.faults.all()
  live known = @all_faults.filter(fault => fault.first_seen <= date)
  var draft = Draft.of(@entry)

  <title>"Log the night of {locale.date(date)}"</title>
  <main class="flow narrow">
    <hgroup>
      <h1>"Log the night"</h1>
      <p>"{locale.date(date, :full)}, from 18:00 until 07:00"</p>
    </hgroup>
    <form
      edits={edit @draft}
      key="{date}"
      on.submit={
        await Server.night_log.save(date, form)
        router.push("/nights/{date}")
      }
    >
      <fieldset>
        <legend>"What did the telescope work in?"</legend>
        <p class="muted">
          "Tick only what really happened, since these decide which repairs were tested."
        </p>
        <ConditionPicker offered={@catalog}>
          view checkbox(condition) {
            <input type="checkbox" checked={edit @draft.conditions} value={condition.id}/>
          }
        </ConditionPicker>
      </fieldset>
      <Recurrences came_back={edit @draft.came_back} known={@known} saved={@entry.came_back}/>
      <label>"Notes" <textarea rows="3" value={edit @draft.notes}></textarea></label>
      <footer>
        <button class="primary">"Save the log"</button>
        <button type="button" on.click={router.push("/nights/{date}")}>"Cancel"</button>
      </footer>
    </form>
  </main>
}

// The repairs that await proof each get a box, so that none is passed over. There may be hundreds
// of other faults, so those are found by typing.
view Recurrences(edit came_back: Draft<List<Int>>, known: [Summary], saved: [Int]) {
  var typed = ""
  live ticked = @came_back.value() else []
  live boxed = known.filter(fault => fault.stage is :waiting or saved.has(fault.number))
  live others = known.filter(fault => not @boxed.any(it => it.number == fault.number))

  fn choose_others(chosen: [Option]) {
    kept = @ticked.filter(number => @boxed.any(fault => fault.number == number))
    @came_back.set(kept + chosen.filter_map(option => option.value.to_int()))
  }

  <fieldset>
    <legend>"Did a known fault come back?"</legend>
    for fault in @boxed {
      <label class="fault">
        <input
          type="checkbox"
          aria-label="{option_for(fault).label} came back"
          checked={edit @came_back}
          value={fault.number}
        />
        <span>{option_for(fault).label}</span>
        <ConditionTags conditions={fault.conditions}/>
      </label>
    }
    <div class="others">
      <label for="other-faults">"Any other known fault"</label>
      <MultiSelect
        id="other-faults"
        placeholder="Search by title or number"
        chosen={@others.filter(fault => @ticked.has(fault.number)).map(option_for)}
        options={@others.map(option_for).filter(it => text_search.contains(it.label, @typed))}
        on.search={@typed = value}
        on.change={choose_others(value)}
      />
    </div>
  </fieldset>
}

fn option_for(fault: Summary) -> Option {
  Option { value: "{fault.number}", label: "F-{fault.number} {fault.title}" }
}
