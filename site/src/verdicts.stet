// How a thread ended.
import icons { Icon }
import ../../src/closing { Ending }

pub view VerdictView(ending: Ending) {
  match ending.verdict {
    :decided(terms, backer_count, sibling_count) => {
      <div class="verdict decided">
        <p class="how">
          <Icon name={icons.circle_check}/>
          if backer_count == sibling_count {
            "Agreed by everyone"
          } else {
            "Decided at the deadline, by {backer_count} of {sibling_count}"
          }
        </p>
        <p class="prose">{terms}</p>
      </div>
    }
    :undecided => {
      <div class="verdict undecided">
        <p class="how"><Icon name={icons.circle_dashed}/>"Closed without a decision"</p>
        <p>"No proposal had more than half of the siblings behind it at the deadline."</p>
      </div>
    }
  }
}
