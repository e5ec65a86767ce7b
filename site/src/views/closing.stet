// Where a ticket is closed, with today's fix or with the first one that was shown.
import icons { Icon }
import locale
import ../rules/booking { Movements }
import ../rules/ticket { Ticket }
import ../tickets
import ../words/closing { Offer, button_label, parts_moved }

// `today` is the fix on show.
pub view CloseTicket(ticket: Ticket, today: Movements) {
  live first = tickets.first_fix(ticket)
  live last_closed = tickets.last_closed(ticket)

  task remember_the_opening {
    restart on ticket.id

    tickets.open(ticket, today)
  }

  // The first fix can be forgotten while the ticket is on show, here or in another tab.
  task remember_the_next_fix {
    run while @first is none

    tickets.set_first_fix_if_forgotten(ticket, today)
  }

  is_warned = @last_closed is not none

  if @last_closed is some(at) {
    <p class="alert warning" role="status">
      "A ticket with the same answers was closed in this browser on {locale.moment_date(at)}."
    </p>
  }
  if @first is some(first) and first != today {
    <p class="alert warning" role="status">
      "This ticket's fix has changed since it was first shown. Close it with the one that you carried out."
    </p>
    <div class="fixes">
      <Choice id="first-fix" title="The first fix" moves={first}>
        <CloseButton ticket={ticket} offer={:first_fix} moves={first} is_warned={is_warned}/>
      </Choice>
      <Choice id="todays-fix" title="Today's fix, shown above" moves={today}>
        <CloseButton ticket={ticket} offer={:todays_fix} moves={today} is_warned={is_warned}/>
      </Choice>
    </div>
  } else {
    <CloseButton ticket={ticket} offer={:only_fix} moves={today} is_warned={is_warned}/>
  }
}

view Choice(title: Str, moves: Movements, children: view(), ...div) {
  <div class="fix" ...>
    <h3>{title}</h3>
    <ul>
      for at, line in parts_moved(moves) key at { <li>{line}</li> }
    </ul>
    children()
  </div>
}

// `moves` and `is_warned` are parameters, so that the handler has what's on show, and nothing
// newer.
view CloseButton(ticket: Ticket, offer: Offer, moves: Movements, is_warned: Bool) {
  <button class="primary" on.click={tickets.close(ticket, moves, is_warned)}>
    <Icon name={icons.check}/>{button_label(offer, is_warned)}
  </button>
}
