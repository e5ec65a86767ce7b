// Where a ticket is closed, with today's fix or with the first one that was shown.
import icons { Icon }
import locale
import ../rules/booking { Movements }
import ../rules/ticket { Ticket }
import ../tickets
import ../words/remedies

// `today` is the fix on show.
pub view CloseTicket(ticket: Ticket, today: Movements) {
  live first = tickets.first_fix(ticket)
  live last_closed = tickets.last_closed(ticket)

  task remember_the_opening {
    restart on ticket.id

    tickets.open(ticket, today)
  }

  // The first fix can be forgotten while the ticket is on show, here or in another tab.
  task remember_the_next_fix {
    run while @first is none

    tickets.set_first_fix_if_forgotten(ticket, today)
  }

  is_warned = @last_closed is not none

  if @last_closed is some(at) {
    <p class="alert warning" role="status">
      "A ticket with the same answers was closed in this browser on {locale.moment_date(at)}."
    </p>
  }
  if @first is some(first) and first != today {
    <p class="alert warning" role="status">
      "This ticket's fix has changed since it was first shown. Close it with the one that you carried out."
    </p>
    <div class="fixes">
      <Choice id="first-fix" title="The first fix" moves={first}>
        <CloseButton ticket={ticket} moves={first} is_warned={is_warned}>
          {remedies.close_with("the first fix", is_warned)}
        </CloseButton>
      </Choice>
      <Choice id="todays-fix" title="Today's fix, shown above" moves={today}>
        <CloseButton ticket={ticket} moves={today} is_warned={is_warned}>
          {remedies.close_with("today's fix", is_warned)}
        </CloseButton>
      </Choice>
    </div>
  } else {
    <CloseButton ticket={ticket} moves={today} is_warned={is_warned}>
      if is_warned {
        "It's another desk, so update the cupboard"
      } else {
        "It's fixed, so update the cupboard"
      }
    </CloseButton>
  }
}

view Choice(title: Str, moves: Movements, children: view(), ...div) {
  <div class="fix" ...>
    <h3>{title}</h3>
    <ul>
      for at, line in remedies.parts_moved(moves) key at { <li>{line}</li> }
    </ul>
    children()
  </div>
}

// `moves` and `is_warned` are parameters, so that the handler has what's on show, and nothing
// newer.
view CloseButton(ticket: Ticket, moves: Movements, is_warned: Bool, children: view()) {
  <button class="primary" on.click={tickets.close(ticket, moves, is_warned)}>
    <Icon name={icons.check}/>
    children()
  </button>
}
