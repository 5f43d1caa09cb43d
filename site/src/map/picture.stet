// Draws the routes that the message could have taken.
import icons { Icon }
import unicode
import extra/zoomable { Zoomable }
import ../mail/company { Company }
import ../mail/delivery { Place }
import ../mail/message { Address }
import ../trace/interview { Interview }
import ../trace/survey { Survey }
import ../words/names { local_part, sender_name, whose }
import ./layout { Link, Point, arrowhead, box_height, box_width, curve, lay_out }
import ./routes { Hop, Odds, Spot, routes }

// A narrow map is centered in a frame this wide, so that it isn't blown up to fill the panel.
const least_width = 400.0

table odds_label(odds: Odds) -> Str {
  :certain   => "certain"
  :possible  => "possible"
  :ruled_out => "ruled out"
}

// `blamed` is the spot whose setting is responsible, once that's known.
pub view RouteMap(interview: Interview, survey: Survey, blamed: Spot?, loops: List<List<Address>>) {
  live drawn = routes(interview, survey)
  live spots = @drawn.spots.keys()
  live hops = @drawn.hops.keys()
  live plan = lay_out(@spots.size, @hops.map(hop => Link {
    from: number_of(@spots, hop.from),
    to: number_of(@spots, hop.to),
  }))

  live width = max(@plan.width, least_width)

  <section class="panel map">
    <header>
      <h2>"Its route"</h2>
      <ul class="legend" aria-hidden="true">
        for odds in Odds.all { <li class="is-{odds.name}">{odds_label(odds)}</li> }
      </ul>
    </header>
    <Zoomable label="The message’s route" most={3.0}>
      <svg
        viewBox="{(@plan.width - @width) / 2.0} 0 {@width} {@plan.height}"
        role="group"
        aria-label="Route"
      >
        for at, hop in @hops key hop {
          odds = @drawn.hops[hop]
          <g
            class="hop is-{odds.name}"
            class.in-loop={odds != :ruled_out and is_in_loop(loops, hop)}
          >
            <title>
              "{label(interview, hop.from).0} to {label(interview, hop.to).0}: {odds_label(odds)}"
            </title>
            <path class="line" d={curve(@plan.paths[at])}/>
            <path class="arrow" d={arrowhead(@plan.paths[at])}/>
          </g>
        }
        for at, spot in @spots key spot {
          <Box
            interview={interview}
            spot={spot}
            odds={@drawn.spots[spot]}
            center={@plan.centers[at]}
            is_blamed={spot == blamed}
          />
        }
      </svg>
    </Zoomable>
  </section>
}

view Box(interview: Interview, spot: Spot, odds: Odds, center: Point, is_blamed: Bool) {
  (name, detail) = label(interview, spot)
  is_found =
    spot is :folder(place) and interview.looks.any(look => look.place == place and look.is_there)

  <g
    class="box is-{odds.name}"
    class.is-end={spot is :folder(_) | :bounce(_)}
    class.is-found={is_found}
    class.is-blamed={is_blamed}
    transform="translate({center.x - box_width / 2.0} {center.y - box_height / 2.0})"
  >
    <title>"{name}, {detail}: {odds_label(odds)}"</title>
    <rect width={box_width} height={box_height} rx={if spot is :address(_) { 23 } else { 7 }}/>
    <Icon x="10" y="15" width="16" height="16" name={icon(interview.company, spot, is_found)}/>
    <text x="31" y="21" class="name">{unicode.truncate(name, 13)}</text>
    <text x="31" y="35" class="detail">{unicode.truncate(detail, 16)}</text>
  </g>
}

fn number_of(spots: [Spot], spot: Spot) -> Size {
  spots.find(spot) else panic("every hop joins two spots")
}

fn is_in_loop(loops: [List<Address>], hop: Hop) -> Bool {
  hop.from is :address(from)
    and hop.to is :address(to)
    and loops.any(members => members.has(from) and members.has(to))
}

// A box's two lines.
fn label(interview: Interview, spot: Spot) -> (Text, Text) {
  company = interview.company
  match spot {
    :sender =>
      (interview.sender.map(sender => sender_name(company, sender)) else "Someone", "sender")
    :filter => ("Filter", "for outside mail")
    :list(mailbox, standing) => (standing.label, "{whose(company, mailbox)} list")
    :folder(Place { mailbox: some(owner), folder }) => (folder, "{whose(company, owner)} folder")
    :folder(place) => (place.folder, "in no mailbox")
    :bounce(_) => ("Bounced", "to the sender")
    :address(address) => ("{local_part(address)}@", kind_of(interview, address))
  }
}

fn kind_of(interview: Interview, address: Address) -> Text {
  company = interview.company
  if address == interview.caller { return "the caller" }
  match company.entries.get(address) {
    some(:group(group)) => if group.accepts_outsiders { "group" } else { "closed group" }
    some(:mailbox(_)) => "mailbox"
    none => if company.is_inside(address) { "no such address" } else { "outside address" }
  }
}

fn icon(company: Company, spot: Spot, is_found: Bool) -> icons.Drawing {
  match spot {
    :sender => icons.mail
    :filter => icons.funnel
    :list(_, :blocked) => icons.ban
    :list(_, :safe) => icons.shield_check
    :folder(_) => if is_found { icons.folder_check } else { icons.folder }
    :bounce(_) => icons.mail_x
    :address(address) if company.group(address) is not none => icons.users
    :address(address) => if company.mailbox(address) is none { icons.globe } else { icons.user }
  }
}
