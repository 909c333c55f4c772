// The list of conditions that faults and nights are ticked against.
import ../../share/vocabulary { ConditionKind }
import ../../src/account
import ../../src/conditions
import ./layout { Field, Shell }

view ConditionsScreen() at "/conditions" in Shell {
  live me = await Server.account.me()
  live catalog = await Server.conditions.list()
  live may_add = @me.may.has(:add_condition)

  <title>"Conditions"</title>
  <main class="flow">
    <header>
      <hgroup>
        <h1>"Conditions"</h1>
        <p>"What can bring a fault on. Faults and nights are ticked against this one list."</p>
      </hgroup>
    </header>
    if @catalog.is_empty() {
      <div class="empty">
        <p>"There are no conditions yet."</p>
        if @may_add {
          <button class="primary" on.click={await Server.conditions.add_usual()}>
            "Start with the usual ones"
          </button>
        }
      </div>
    } else {
      <div class="columns">
        for kind in ConditionKind.all {
          <section aria-label={kind.label}>
            <h2>{kind.label}</h2>
            <ul class="list">
              for condition in @catalog if condition.kind == kind {
                <li><div class="name">{condition.name}</div></li>
              }
            </ul>
          </section>
        }
      </div>
    }
    if @may_add { <NewConditionForm/> }
  </main>
}

view NewConditionForm() {
  <form
    class="card"
    on.submit={
      await Server.conditions.add(form)
      form.reset()
    }
  >
    <h2>"Add a condition"</h2>
    <div class="columns">
      <Field label="Name" name="name" placeholder="Wind over 15 m/s" required autocomplete="off"/>
      <label>
        "Kind"
        <select name="kind">
          for kind in ConditionKind.all { <option value={kind.name}>{kind.label}</option> }
        </select>
      </label>
    </div>
    <footer><button>"Add condition"</button></footer>
  </form>
}
