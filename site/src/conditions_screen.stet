// The list of conditions that faults and nights are ticked against.
import editing { Draft }
import widgets/dialog
import ../../share/vocabulary { ConditionKind }
import ../../src/account
import ../../src/conditions { Condition }
import ./layout { Field, Shell }

view ConditionsScreen() at "/conditions" in Shell {
  live me = await Server.account.me()
  live catalog = await Server.conditions.list()
  live may_add = @me.may.has(:add_condition)

  <title>"Conditions"</title>
  <main class="flow">
    <header>
      <hgroup>
        <h1>"Conditions"</h1>
        <p>"What can bring a fault on. Faults and nights are ticked against this one list."</p>
      </hgroup>
    </header>
    if @catalog.is_empty() {
      <div class="empty">
        <p>"There are no conditions yet."</p>
        if @may_add {
          <button class="primary" on.click={await Server.conditions.add_usual()}>
            "Start with the usual ones"
          </button>
        }
      </div>
    } else {
      <div class="columns">
        for kind in ConditionKind.all {
          <section aria-label={kind.label}>
            <h2>{kind.label}</h2>
            <ul class="list">
              for condition in @catalog if condition.kind == kind {
                <ConditionRow condition={condition} may_edit={@me.may.has(:manage)}/>
              }
            </ul>
          </section>
        }
      </div>
    }
    if @may_add { <NewConditionForm/> }
  </main>
}

view ConditionRow(condition: Condition, may_edit: Bool) {
  var is_editing = false

  <li>
    <div class="name" class.muted={condition.is_retired}>{condition.name}</div>
    if condition.is_retired { <span class="badge">"Retired"</span> }
    if may_edit {
      <button class="ghost small" aria-label="Edit {condition.name}" on.click={@is_editing = true}>
        "Edit"
      </button>
    }
    if @is_editing {
      <ConditionEditor condition={condition} on.close={@is_editing = false}/>
    }
  </li>
}

view ConditionEditor(condition: Condition, on.close) {
  var draft = Draft.of(condition)

  <dialog.Dialog aria-label="Edit a condition" on.close={on.close()}>
    <form
      edits={edit @draft}
      key={condition.id}
      on.submit={
        await Server.conditions.update(condition.id, form)
        on.close()
      }
    >
      <h2>"Edit a condition"</h2>
      <p class="muted">
        "Old logs will show the new name too. If the meaning has changed, add another condition instead."
      </p>
      <Field label="Its name" value={edit @draft.name} required/>
      <label>
        "Its kind"
        <select value={edit @draft.kind}>
          for kind in ConditionKind.all { <option value={kind.name}>{kind.label}</option> }
        </select>
      </label>
      <label>
        <input type="checkbox" checked={edit @draft.is_retired}/>"Retire it from the forms"
      </label>
      <footer>
        <button type="button" on.click={on.close()}>"Cancel"</button>
        <button class="primary">"Save"</button>
      </footer>
    </form>
  </dialog.Dialog>
}

view NewConditionForm() {
  <form
    class="card"
    on.submit={
      await Server.conditions.add(form)
      form.reset()
    }
  >
    <h2>"Add a condition"</h2>
    <div class="columns">
      <Field label="Name" name="name" placeholder="Wind over 15 m/s" required autocomplete="off"/>
      <label>
        "Kind"
        <select name="kind">
          for kind in ConditionKind.all { <option value={kind.name}>{kind.label}</option> }
        </select>
      </label>
    </div>
    <footer><button>"Add condition"</button></footer>
  </form>
}
