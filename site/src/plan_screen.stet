// The care plan: what isn't covered, and then what each sibling has taken on.
import ../../share/money { dollars }
import ../../src/plan { Part }
import ./items { ItemRow, PartyName }
import ./layout { Shell }

view PlanScreen() at "/plan" in Shell {
  live plan = await Server.plan.read()

  <title>"Plan"</title>
  <main class="flow">
    <hgroup>
      <h1>"Plan"</h1>
      <p>"Who pays and who does what, by the decisions that are in force."</p>
    </hgroup>
    if @plan.not_covered.entries.is_empty() {
      <p class="muted">"Nothing is asked or declined, so everything here is covered."</p>
    } else {
      <section class="card stack not-covered">
        <h2>"Not covered"</h2>
        <PartView part={@plan.not_covered} one_off_label="One-off" has_names={true}/>
      </section>
    }
    for link in @plan.open_revisits {
      <p class="alert open-revisit">
        <span>
          "A revisit is open, and may change this plan: "
          <a href="/threads/{link.id}">{link.title}</a>
        </span>
      </p>
    }
    <div class="pledges">
      for pledge in @plan.pledges key pledge.party.holder {
        <section class="card stack pledge">
          <h2><PartyName party={pledge.party}/></h2>
          <PartView part={pledge.part} one_off_label="One-off, still to pay" has_names={false}/>
        </section>
      }
    </div>
  </main>
}

view PartView(part: Part, one_off_label: Str, has_names: Bool) {
  <dl class="totals">
    <div><dt>"Monthly"</dt><dd>{dollars(part.monthly)}</dd></div>
    <div><dt>{one_off_label}</dt><dd>{dollars(part.one_off)}</dd></div>
  </dl>
  if part.entries.is_empty() {
    <p class="muted">"No agreed shares or duties."</p>
  } else {
    <ul class="items">
      for entry in part.entries key (entry.decision.id, entry.item.position) {
        <ItemRow
          thread_id={entry.decision.id}
          item={entry.item}
          has_name={has_names}
          title={entry.decision.title}
        />
      }
    </ul>
  }
}
