// The first screen: the tickets that are waiting, and everyone who might walk in.
import avatar { Avatar }
import icons { Icon }
import ./app { Frame }
import ./demo/harbor_finch
import ./demo/tickets { Ticket, tickets }
import ./lost_letter { LostLetter }
import ./settings
import ./words/names { local_part }

view Queue() at "/" in Frame {
  live fixed = tickets.count(ticket => ticket.is_fixed(settings.company))
  live next = tickets.first_where(ticket => not ticket.is_fixed(settings.company))

  <main class="queue">
    <title>"Where Did That Email Go"</title>
    <header class="hero">
      <div>
        <h1>"“It never arrived.”"</h1>
        <p>
          "It almost always did. You’re on the help desk at {harbor_finch.name}. Take a call, ask only what matters, and follow the message through groups, forwards and inbox rules to the setting that sent it astray."
        </p>
        if @next is some(ticket) {
          <a class="button primary" href="/tickets/{ticket.number}">
            <Icon name={icons.phone_call}/>"Take the next call"
          </a>
        } else {
          <p class="all-clear">
            "Every ticket is fixed. "
            <a href="/settings">"Break something in the settings"</a>
            ", or reset them there to start again."
          </p>
        }
      </div>
      <LostLetter/>
    </header>
    <section>
      <header>
        <h2>"Tickets"</h2><p class="muted progress">"{@fixed} of {tickets.size} fixed"</p>
      </header>
      <ul class="tickets">
        for ticket in tickets { <TicketCard ticket={ticket}/> }
      </ul>
    </section>
    <section>
      <header>
        <h2>"Or take a walk-in"</h2>
        <p class="muted">"Pick anyone, and make up the missing message as you go."</p>
      </header>
      <ul class="people">
        for address in settings.company.mailboxes() {
          name = settings.company.name_of(address)
          <li>
            <a href="/callers/{local_part(address)}">
              <Avatar name={name} aria-hidden="true"/><span>{name}</span>
            </a>
          </li>
        }
      </ul>
    </section>
  </main>
}

view TicketCard(ticket: Ticket) {
  mailbox = settings.company.known_mailbox(ticket.caller)

  <li class="ticket">
    <h3><a href="/tickets/{ticket.number}">{ticket.title}</a></h3>
    <p>"“{ticket.complaint}”"</p>
    <footer>
      <Avatar name={mailbox.name} aria-hidden="true"/>
      <div>{mailbox.name}<small>{mailbox.role}</small></div>
      if ticket.is_fixed(settings.company) { <span class="badge success">"Fixed"</span> }
    </footer>
  </li>
}
