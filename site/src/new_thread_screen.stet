// The form that starts a thread.
import locale
import router
import time
import ../../share/limits { unhurried_hours }
import ../../src/threads { Dates, Topic }
import ./layout { Field, Shell }

view NewThreadScreen(revisits: Int? = none) at "/new" in Shell {
  live dates = await Server.threads.dates()
  live subject = await Server.threads.subject(revisits)
  live heading = if revisits is none { "Start a thread" } else { "Revisit a decision" }
  var decide_by: time.Date? = none

  <title>{@heading}</title>
  <main class="flow narrow">
    <hgroup>
      <h1>{@heading}</h1>
      if @subject is some(subject) {
        <p class="prose">
          "This starts a new thread. If that's decided, it replaces all of the decision in “{subject.title}”, with its shares and duties."
        </p>
      } else {
        <p>"One question, and a date by which to settle it."</p>
      }
    </hgroup>
    // allow(unchecked-edit): a revisit only suggests its decision's question and topic.
    <form
      class="card"
      key={revisits else 0}
      on.submit={
        id = await Server.threads.start(form)
        router.replace("/threads/{id}")
      }
    >
      <input type="hidden" name="revisits" value={revisits}/>
      <Field
        label="What needs deciding?"
        name="title"
        value={@subject?.title else ""}
        placeholder="How do we share the cost of the night carer?"
        required
        autofocus
      />
      <fieldset name="topic" class="row">
        <legend>"It's mostly about"</legend>
        for topic in Topic.all {
          <label>
            <input
              type="radio"
              name="topic"
              value={topic.name}
              checked={@subject?.topic == topic}
              required
            />
            {topic.label}
          </label>
        }
      </fieldset>
      <div>
        <label>"What should everyone know?" <textarea name="opening" required></textarea></label>
      </div>
      <Field label="Decide by" name="decide_by" type="date" value={edit @decide_by} required/>
      if @decide_by is some(date) and @dates.today <= date < @dates.first_unhurried {
        <UrgentWarning dates={@dates}/>
      }
      <p class="muted">
        "The thread closes at the end of that day, and nobody can move the date. Allow four days or more, to leave room for a time-out."
      </p>
      <footer>
        <button class="primary">"Start the thread"</button>
        <button type="button" class="ghost" on.click={router.push("/")}>"Cancel"</button>
      </footer>
    </form>
  </main>
}

view UrgentWarning(dates: Dates) {
  <p class="alert warning" role="alert">
    "That leaves less than {unhurried_hours} hours, so this thread will be urgent and need everyone. Unless every sibling backs the same proposal, it closes without a decision. The first date that wouldn't be urgent is {locale.date(dates.first_unhurried, :full)}."
  </p>
}
