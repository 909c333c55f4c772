// Where an operator logs a night, or corrects its log.
import calls
import drafts
import editing { Draft }
import locale
import router
import time { Date }
import ../../src/conditions { Condition }
import ../../src/faults
import ../../src/log_form
import ../../src/night_log
import ./condition_picker { awaited, ConditionPicker }
import ./layout { Shell }
import ./recurrence_fields { RecurrenceFields }
import ./span_fields { HoursHint, SpanFields }

view LogScreen(date: Date) at "/nights/{date}/log" in Shell {
  live entry = await Server.log_form.entry(date)
  live phase = await Server.log_form.phase(date)
  live still_needed = await Server.log_form.still_needed(date)
  live catalog = await Server.conditions.list()
  live all_faults = await Server.faults.all()
  live known = @all_faults.filter(fault => fault.first_seen <= date)
  var draft = Draft.of(@entry)
  var search = ""
  live saved_ticks = @entry.ticks.filter(tick => tick.spans is not none).map(tick => tick.condition)
  live ticked =
    @draft.ticks.filter(tick => tick.spans.is_on()).filter_map(tick => tick.condition.value())
  live in_use = @saved_ticks + @ticked + awaited(@known) + @still_needed

  fn row_of(condition: Condition) -> Int? {
    @draft.ticks.find_where(tick => tick.condition.value() == condition.id)
  }

  // An unticked condition keeps its spans in case that was a slip, but only the finished ones.
  fn drop_unfinished_spans(i: Int) { @draft.ticks[i].spans.retain(row => row.value() is not none) }

  <title>"Log the night of {locale.date(date)}"</title>
  <main class="flow narrow">
    <hgroup>
      <h1>"Log the night"</h1>
      <p>"{locale.date(date, :full)}, from 18:00 until 07:00"</p>
    </hgroup>
    <form
      edits={edit @draft}
      key="{date}"
      on.submit={
        // Otherwise the fault that these words name would be logged as quiet.
        if not @search.is_blank() {
          fail calls.invalid("Under “Any other known fault”, pick a fault or clear the search.")
        }

        await Server.night_log.save(date, form)
        router.push("/nights/{date}")
      }
    >
      <fieldset>
        <legend>"What did the telescope work in?"</legend>
        <p class="muted">
          "Tick only what really happened, since these decide which repairs were tested."
        </p>
        <ConditionPicker catalog={@catalog} in_use={@in_use}>
          view checkbox(condition) {
            if row_of(condition) is some(i) {
              <input
                type="checkbox"
                checked={edit @draft.ticks[i].spans}
                on.change={if checked { drop_unfinished_spans(i) }}
              />
            }
          }
        </ConditionPicker>
        <HoursHint/>
        for condition in @catalog if @ticked.has(condition.id) {
          i = row_of(condition) else continue
          <SpanFields spans={edit @draft.ticks[i].spans} condition={condition}/>
        }
      </fieldset>
      <RecurrenceFields
        came_back={edit @draft.came_back}
        reason={edit @draft.reason}
        search={edit @search}
        date={date}
        known={@known}
        saved={@entry.came_back}
      />
      <label>"Notes" <textarea rows="3" value={edit @draft.notes}></textarea></label>
      if @phase is :too_early {
        <p class="alert warning">
          "This night will need saving again, from 05:00 on, to sign it off. Until then it's no proof of a repair, though a recurrence counts at once."
        </p>
      } else {
        <p class="muted">
          "Saving signs this night off in your name, even if nothing has changed."
        </p>
      }
      if @phase is not :over {
        <p class="alert warning">
          "Only whole minutes before the sign-off count as proof. To count later ones, save again once they've passed, even if nothing has changed."
        </p>
      }
      <drafts.Autosave name="night log"/>
      <footer>
        <button class="primary">"Save the log"</button>
        <button
          type="button"
          on.click={
            form.reset()
            router.push("/nights/{date}")
          }
        >
          "Cancel"
        </button>
      </footer>
    </form>
  </main>
}
