// The forms for a new proposal and for a correction, with their cost and duties.
import editing { Draft }
import icons { Icon }
import ../../share/duties { DutyRow, plain_duties }
import ../../share/limits { most_duties }
import ../../share/money { amount_hint, dollars }
import ../../src/arrangements { Party }
import ../../src/commitments { Holder, Schedule }
import ../../src/conversation { Conversation, Proposal }
import ../../src/corrections
import ../../src/proposals { NewCost, NewShare, Offer }
import ./items { PartyName }
import ./stakes { Warning, thread_warning }
import ./versions { version_of }

pub view ProposalForm(thread: Conversation, is_hidden: Bool) {
  var draft = Draft<Offer>.blank()
  live is_blank =
    @draft.terms.text().is_empty() and not @draft.cost.is_on() and @draft.duties.is_empty()

  fn propose(offer: Offer) {
    _ = await Server.proposals.add(thread.id, offer.terms, offer.cost, plain_duties(offer.duties))
  }

  <form
    hidden={is_hidden or (thread.is_paused and @is_blank)}
    edits={edit @draft}
    key={thread.id}
    on.submit={
      await propose(form)
      form.reset()
    }
  >
    <OfferFields draft={edit @draft} label="Your proposal"/>
    <Warning text={thread_warning(thread)}/>
    <button disabled={thread.is_paused}>"Propose"</button>
  </form>
}

// Fetches the proposal as a form holds it. `on.save` is given the version that the correction made.
pub view Correction(thread: Conversation, proposal: Proposal, on.save: Int, on.close) {
  live saved = Server.corrections.offer(thread.id, proposal.number)

  if @saved is some(saved) {
    <CorrectionForm
      thread={thread}
      proposal={proposal}
      saved={saved}
      on.save={on.save(value)}
      on.close={on.close()}
    />
  }
}

// This stays open if the thread is paused or closes, or someone backs the proposal, so that a
// refusal loses nothing that was typed.
view CorrectionForm(
  thread: Conversation,
  proposal: Proposal,
  saved: Offer,
  on.save: Int,
  on.close,
) {
  var draft = Draft.of(saved)

  <form
    class="correction"
    aria-label="Correction of proposal {proposal.number}"
    edits={edit @draft}
    key={proposal.number}
    on.submit={
      next_version = version_of(proposal) + 1
      await Server.corrections.save(thread.id, proposal.number, form)
      await on.save(next_version)
      await on.close()
    }
  >
    <OfferFields
      draft={edit @draft}
      label="Your corrected proposal"
      named={proposal.arrangement.items.map(it => it.party)}
      has_focus={true}
    />
    <Warning text={thread_warning(thread)}/>
    if proposal.is_backed_by_me and not proposal.is_backed_by_others {
      <small class="alert warning">
        "Saving takes away your backing, so you would have to back it again."
      </small>
    }
    <footer>
      <button class="primary">"Save correction"</button>
      <button
        type="button"
        class="ghost"
        on.click={
          form.reset()
          on.close()
        }
      >
        "Cancel"
      </button>
    </footer>
  </form>
}

// `named` has those whom the saved proposal names. One who is no longer a sibling is still listed,
// so that their part can be seen, and given to someone else.
view OfferFields(
  edit draft: Draft<Offer>,
  label: Str,
  named: List<Party> = [],
  has_focus: Bool = false,
) {
  live current = Server.proposals.parties()

  <div>
    <textarea
      aria-label={label}
      placeholder="Who does what, and who pays how much?"
      value={edit @draft.terms}
      autofocus={has_focus}
      required
    ></textarea>
  </div>
  if @current is some(current) {
    parties = with_former(current, named)
    <label><input type="checkbox" checked={edit @draft.cost}/>"It has a cost"</label>
    if @draft.cost.is_on() { <CostFields cost={edit @draft.cost} parties={parties}/> }
    <DutyFields duties={edit @draft.duties} parties={parties}/>
  }
}

fn with_former(current: [Party], named: [Party]) -> List<Party> {
  var parties = List<Party>()
  for party in current + named {
    if not parties.any(it => it.holder == party.holder) { parties.push(party) }
  }

  parties
}

// There's a share for each payer who is ticked, in the order of `parties`.
view CostFields(edit cost: Draft<NewCost?>, parties: List<Party>) {
  var split_problem: Text? = none

  fn place_of(share: Draft<NewShare>) -> Size? {
    parties.find_where(it => it.holder == share.payer.value())
  }

  // This drops the share of someone who is no longer a sibling, since they have no box to untick.
  fn line_up() {
    @cost.shares.retain(share => place_of(share) is not none)
    @cost.shares.sort_by(share => place_of(share) else panic("the others have been dropped"))
  }

  task follow_parties {
    restart on parties

    // A form that has just appeared starts its draft afresh, which would undo this.
    await next_draw()
    line_up()
  }

  fn choose(payer: Holder, is_chosen: Bool) {
    @cost.shares.retain(share => share.payer.value() != payer)
    if is_chosen { @cost.shares.add().payer.set(payer) }
    line_up()
  }

  fn split_equally() {
    @split_problem = none
    total = money.read(@cost.amount.text()) else {
      @split_problem = amount_hint
      return
    }

    amounts = money.split_equally(total, @cost.shares.size) else {
      @split_problem = "Tick who pays. Each needs a share of at least a cent."
      return
    }

    for i, amount in amounts { @cost.shares[i].amount.set(dollars(amount)) }
  }

  <div class="cost-fields">
    <div class="pair">
      <div>
        <label>
          "Cost in dollars" <input inputmode="decimal" value={edit @cost.amount} required/>
        </label>
      </div>
      <div>
        <label>
          "How often"
          <select value={edit @cost.schedule} required>
            <option value="">"Choose"</option>
            for schedule in Schedule.all { <option value={schedule.name}>{schedule.label}</option> }
          </select>
        </label>
      </div>
    </div>
    <fieldset>
      <legend>"Who pays"</legend>
      for party in parties key party.holder {
        position = @cost.shares.find_where(share => share.payer.value() == party.holder)
        <div class="payer">
          <label>
            <input
              type="checkbox"
              checked={position is not none}
              on.change={choose(party.holder, checked)}
            />
            <span><PartyName party={party}/></span>
          </label>
          if position is some(i) {
            <input
              aria-label="Share for {party.name}"
              inputmode="decimal"
              value={edit @cost.shares[i].amount}
              required
            />
          }
        </div>
      }
    </fieldset>
    <button type="button" class="small" on.click={split_equally()}>"Split equally"</button>
    if @split_problem is some(problem) { <small class="danger" role="alert">{problem}</small> }
  </div>
}

view DutyFields(edit duties: Draft<List<DutyRow>>, parties: List<Party>) {
  for i, _ in @duties {
    <div class="duty-fields">
      <div class="words">
        <input
          aria-label="Duty {i + 1}"
          placeholder="What needs doing?"
          value={edit @duties[i].text}
          required
        />
      </div>
      <div>
        <select aria-label="Who does duty {i + 1}" value={edit @duties[i].sibling_id} required>
          <option value="">"Who does it?"</option>
          for party in parties key party.holder {
            if party.holder is :sibling(id) { <option value={id}>{party.name}</option> }
          }
        </select>
      </div>
      <button
        type="button"
        class="ghost icon"
        aria-label="Remove duty {i + 1}"
        on.click={_ = @duties.remove(i)}
      >
        <Icon name={icons.x}/>
      </button>
    </div>
  }
  if @duties.size < most_duties {
    <button
      type="button"
      class="small ghost add"
      on.click={@duties.add().id.set(Random.below(1 << 50))}
    >
      <Icon name={icons.plus}/>
      "Add a duty"
    </button>
  }
}
