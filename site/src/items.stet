// A proposal's cost and duties, which show wherever its words do.
import icons { Icon }
import widgets/dialog
import ../../share/money { dollars }
import ../../src/arrangements { Arrangement, Item, Party }
import ../../src/commitments { Burden, Schedule }
import ../../src/consent

// As in "$600.00 a month".
fn price(amount: Int, schedule: Schedule) -> Text {
  match schedule {
    :monthly => "{dollars(amount)} a month"
    :one_off => "{dollars(amount)} one-off"
  }
}

fn burden_in_words(burden: Burden) -> Text {
  match burden {
    :share(amount, schedule) => price(amount, schedule)
    :duty(text) => text
  }
}

// A sentence for the cost and for each share and duty, for where there's no room for a list.
pub fn sentences(arrangement: Arrangement) -> List<Text> {
  items = arrangement.items.map(it => "{it.party.name}: {burden_in_words(it.burden)}.")
  (amount, schedule) = arrangement.cost else return items
  ["It costs {price(amount, schedule)}."] + items
}

pub view ArrangementView(thread_id: Int, arrangement: Arrangement) {
  if arrangement.cost is some((amount, schedule)) {
    <p class="cost">"Cost: {price(amount, schedule)}"</p>
  }
  if not arrangement.items.is_empty() {
    <ul class="items">
      for item in arrangement.items { <ItemRow thread_id={thread_id} item={item}/> }
    </ul>
  }
}

// With a `title`, it links to its decision.
pub view ItemRow(thread_id: Int, item: Item, has_name: Bool = true, title: Text? = none) {
  live words = burden_in_words(item.burden)

  fn accept() {
    detail = "It becomes yours in the plan, and you can't decline it afterward."
    if await dialog.confirm("Accept “{@words}”?", detail, accept: "Accept it") {
      await Server.consent.answer(thread_id, item.position, :accepted)
    }
  }

  <li class="item">
    <div class="what">
      if has_name {
        <strong><PartyName party={item.party}/></strong>
        " "
      }
      <span>{@words}</span>
      if title is some(text) {
        " "
        <small><a href="/threads/{thread_id}">{text}</a></small>
      }
    </div>
    if item.standing is some(standing) {
      <span
        class="status standing"
        class.warning={standing is :asked}
        class.success={standing.is_covered}
        class.danger={standing is :declined}
      >
        {standing.label}
      </span>
    }
    if item.may_answer {
      <div class="answers">
        <button class="small primary" aria-label="Accept {@words}" on.click={await accept()}>
          "Accept"
        </button>
        if item.standing is some(:asked) {
          <button
            class="small"
            aria-label="Decline {@words}"
            on.click={await Server.consent.answer(thread_id, item.position, :declined)}
          >
            "Decline"
          </button>
        }
      </div>
    }
    if item.may_mark {
      is_paid = item.standing is some(:paid)
      label = if is_paid { "Mark unpaid" } else { "Mark paid" }
      <button
        class="small"
        aria-label="{label}: {item.party.name}, {@words}"
        on.click={await Server.consent.set_paid(thread_id, item.position, not is_paid)}
      >
        {label}
      </button>
    }
  </li>
}

// The icon tells the funds from a sibling who took their name under an earlier release.
pub view PartyName(party: Party) {
  if party.holder is :parents_funds { <Icon name={icons.landmark} class="funds"/> }
  {party.name}
  if party.is_former {
    " "
    <span class="badge">"No longer a sibling"</span>
  }
}
