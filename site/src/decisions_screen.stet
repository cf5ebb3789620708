// The record of what the family has decided.
import locale
import text_search
import ../../src/closing { Record }
import ./items { sentences }
import ./layout { Shell }
import ./verdicts { VerdictView }

view DecisionsScreen(edit search: Text = "") at "/decisions" in Shell {
  live records = await Server.closing.records()
  live shown = @records.filter(record => text_search.contains(words_of(record), @search))

  <title>"Decisions"</title>
  <main class="flow">
    <header>
      <hgroup>
        <h1>"Decisions"</h1>
        <p>"What was agreed, so that nobody has to remember it."</p>
      </hgroup>
      <input type="search" aria-label="Search" placeholder="Search" value={edit @search}/>
    </header>
    if @records.is_empty() {
      <div class="card empty">
        <h2>"No decisions yet"</h2>
        <p>"A thread comes here when everyone agrees, or when its deadline arrives."</p>
      </div>
    } else if @shown.is_empty() {
      <p class="empty">"Nothing matches that search."</p>
    }
    <ul class="cards">
      for record in @shown { <RecordCard record={record}/> }
    </ul>
  </main>
}

fn words_of(record: Record) -> Text {
  terms = match record.ending.verdict {
    :decided(terms, _, _) | :settled(terms, _) => terms
    else => ""
  }

  details = record.decision.map(it => sentences(it.arrangement).join(" ")) else ""
  "{record.title} {record.topic.label} {terms} {details}"
}

view RecordCard(record: Record) {
  <li class="card stack record">
    <hgroup>
      <h2><a href="/threads/{record.id}">{record.title}</a></h2>
      <p>"{record.topic.label} · {locale.date(record.ending.day)}"</p>
    </hgroup>
    <VerdictView ending={record.ending} decision={record.decision}/>
  </li>
}
