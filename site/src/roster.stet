// Who is in the family, with the time-outs that each sibling has left.
import avatar { Avatar }
import icons { Icon }
import locale
import ../../share/limits { monthly_time_outs }
import ../../src/family { Roster }

pub view RosterCard(roster: Roster) {
  <section class="card stack" aria-label="Time-outs left">
    <hgroup>
      <h2>"Time-outs left in {locale.date(roster.month, :month)}"</h2>
      <p>"Each sibling is back to two on the 1st."</p>
    </hgroup>
    <ul class="roster">
      for relative in roster.relatives {
        <li>
          <Avatar name={relative.name}/>
          <span class="name">{relative.name}</span>
          if relative.role is :moderator {
            <span class="badge">"Moderator"</span>
          } else {
            <Tokens name={relative.name} left={relative.time_outs_left}/>
          }
        </li>
      }
    </ul>
  </section>
}

view Tokens(name: Str, left: Int) {
  <span class="tokens" role="img" aria-label="{name} has {left} left">
    for i in 0..monthly_time_outs {
      <span class="token" class.spent={i >= left}><Icon name={icons.pause}/></span>
    }
  </span>
}
