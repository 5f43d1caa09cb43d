// Where the message could be, given what an interview has found out so far.
import ../mail/company { Company, ways_to }
import ../mail/delivery { Place, ends_in_quarantine, is_delivery, is_handled, lands_in, quarantine }
import ../mail/filter { is_quarantined }
import ../mail/graph { reach, upstream }
import ../mail/handling { Visit }
import ../mail/message { Address, Attachments, Message, Test }
import ../mail/strangers { is_stranger, sender_tests }
import ./blame { is_cut_off }
import ./cases {
  Case, agree, explore, fits_any, has_every_test, is_covered, is_faithful, is_sealed, most_cases,
}
import ./facts { Facts, could_be_worded, how_many, phrases_left, two_to_the }
import ./interview { Interview, Look }
import ./senders { Senders }

pub data Survey {
  // The addresses that lead to the caller.
  ways: List<Address>,
  // The addresses whose settings could matter.
  followed: List<Address>,
  // The cases that fit the answers, and those of them that fit the looks too.
  cases: List<Case>,
  remaining: List<Case>,
  // The folders that hold the message in some remaining case.
  places: List<Place>,
}

// The message is as the caller said. If the address isn't known, it's one of `ways`.
pub spec fn fits_answers(interview: Interview, ways: [Address], message: Message) -> Bool {
  (if interview.address is some(address) {
    message.address == address
  } else {
    ways.has(message.address)
  })
    and could_be_from(interview, message.sender)
    and could_be_worded(interview.subject, message.subject)
    and (interview.attachments is none or interview.attachments == message.attachments)
}

pub spec fn could_be_from(interview: Interview, sender: Address) -> Bool {
  match interview.sender {
    some(:known(address)) => sender == address
    some(:stranger) => is_stranger(interview.company, sender)
    none => true
  }
}

// How many ways there are to fill in what isn't known. A subject either has or lacks each phrase
// that's left, and there's a kind of sender for each test of the sender, and one for everyone else.
pub spec fn combinations(interview: Interview, ways: [Address], tests: [Test]) -> Int {
  (if interview.address is none { ways.size } else { 1 }) * (
    (if interview.sender is some(:known(_)) { 1 } else { 1 + how_many(tests, :sender) })
      * (if interview.attachments is none { 3 } else { 1 })
      * two_to_the(phrases_left(interview.subject, tests))
  )
}

// It's Quarantine, or a folder at one of the followed addresses.
spec fn is_in_view(followed: [Address], place: Place) -> Bool {
  if place.mailbox is some(owner) { followed.has(owner) }
}

pub fn fits_looks(looks: [Look], visits: [Visit]) -> Bool {
  looks.all(look => lands_in(visits, look.place) == look.is_there)
}

// The message could be the missing one: it fits all that has been said and seen.
pub spec fn is_candidate(
  interview: Interview,
  found: Survey,
  message: Message,
  real: [Visit],
) -> Bool {
  fits_answers(interview, found.ways, message)
    and is_delivery(interview.company, message, real)
    and fits_looks(interview.looks, real)
}

// The cases are true to the settings, for the caller and for every address that's followed.
pub spec fn are_faithful(interview: Interview, followed: [Address], cases: [Case]) -> Bool {
  is_sealed(interview.company, followed)
    and followed.has(interview.caller)
    and every case in cases { is_faithful(interview.company, followed, case) }
}

// Gives none if there are too many cases to work out.
pub fn survey(interview: Interview) -> Survey? {
  claim if result is some(found) { are_faithful(interview, found.followed, found.remaining) }

  // The remaining cases cover just the messages that fit the answers and the looks.
  claim every message: Message {
    every real: List<Visit> {
      if result is some(found) and is_delivery(interview.company, message, real) {
        is_covered(found.remaining, message) == is_candidate(interview, found, message, real)
      }
    }
  }

  // Each folder that's listed holds the message in one of those cases.
  claim every place: Place {
    if result is some(found) and found.places.has(place) {
      any case in found.remaining { lands_in(case.visits, place) }
    }
  }

  // The folder that really holds the message is never left off the list, whatever isn't known.
  claim every message: Message {
    every real: List<Visit> {
      if result is some(found) and is_candidate(interview, found, message, real) {
        every place: Place {
          if lands_in(real, place) and is_in_view(found.followed, place) { found.places.has(place) }
        }
      }
    }
  }

  // No address that could pass mail on to the caller is overlooked.
  claim if result is some(found) {
    found.ways.has(interview.caller) and is_sealed(interview.company, found.ways)
  }

  // A folder that has been searched in vain is never on it.
  claim every look in interview.looks {
    if result is some(found) and found.places.has(look.place) { look.is_there }
  }

  // The page insists on the subject when it gives up, so the whole of that has to be enough.
  claim result is not none or interview.subject is not some(:whole(_))

  // It gives up only past 3,000 cases, even counting just the tests of the followed mailboxes.
  spec its_ways = ways_to(interview.company, interview.caller)
  claim every tests: List<Test> {
    if result is none and has_every_test(interview.company, follow(interview, its_ways), tests) {
      combinations(interview, its_ways, tests) > 3000
    }
  }

  ways = ways_to(interview.company, interview.caller)
  followed = follow(interview, ways)
  cases = try explore(interview.company, followed, starting_facts(interview, ways))
  remaining = cases.filter(case => fits_looks(interview.looks, case.visits))
  places = places_in(remaining)

  prove every message: Message {
    every real: List<Visit> {
      if is_delivery(interview.company, message, real) {
        is_covered(remaining, message)
          == (is_covered(cases, message) and fits_looks(interview.looks, real))
      }
    }
  } by {
    prove every case in cases {
      if case.facts.fits(message) {
        fits_looks(interview.looks, case.visits) == fits_looks(interview.looks, real)
      }
    } by {
      lands_alike(followed, real, case.visits)
    }
  }

  prove every message: Message {
    every real: List<Visit> {
      every case in remaining {
        if case.facts.fits(message) and is_delivery(interview.company, message, real) {
          every place: Place {
            if lands_in(real, place) and is_in_view(followed, place) { places.has(place) }
          }
        }
      }
    }
  } by {
    lands_alike(followed, real, case.visits)
  }

  Survey { ways, followed, cases, remaining, places }
}

// Whoever sent the message, and to whatever address, true answers and looks never rule out the
// caller's folder that it's in.
pub proof fn the_callers_folder_stays_open(
  interview: Interview,
  message: Message,
  real: List<Visit>,
  place: Place,
) {
  require interview.address is none or interview.address == message.address
  require could_be_from(interview, message.sender)
  require could_be_worded(interview.subject, message.subject)
  require interview.attachments is none or interview.attachments == message.attachments
  require is_delivery(interview.company, message, real) and fits_looks(interview.looks, real)
  require place.mailbox == interview.caller and lands_in(real, place)
  claim if survey(interview) returns some(found) { found.places.has(place) }

  if survey(interview) returns some(found)
      and real.find_where(visit => visit.address == interview.caller) is some(at) {
    starts_on_the_way(interview.company, found.ways, message, real, at)
  }
}

// If the address was given or leads to the caller, true answers and looks never rule out Quarantine
// when the message is there, whatever isn't known.
pub proof fn quarantine_stays_open(interview: Interview, message: Message) {
  require if interview.address is some(address) {
    message.address == address
  } else {
    not is_cut_off(interview.company, message.address, interview.caller)
  }

  require could_be_from(interview, message.sender)
  require could_be_worded(interview.subject, message.subject)
  require interview.attachments is none or interview.attachments == message.attachments
  require is_quarantined(interview.company, message)
  require every look in interview.looks { look.is_there == (look.place == quarantine) }
  claim if survey(interview) returns some(found) { found.places.has(quarantine) }

  spec no_visits: List<Visit> = []
  if survey(interview) returns some(found) {
    prove is_candidate(interview, found, message, no_visits)
  }
}

// A message gets to one of the ways only if it was sent to one.
proof fn starts_on_the_way(
  company: Company,
  ways: [Address],
  message: Message,
  real: [Visit],
  at: Int,
) {
  require is_sealed(company, ways) and is_delivery(company, message, real)
  require 0 <= at < real.size and ways.has(real[at].address)
  claim ways.has(message.address)
  decreases at

  address = real[at].address
  if at > 0 and real[..at].find_where(visit => visit.onward.has(address)) is some(earlier) {
    prove is_handled(company, message, real[earlier])
    starts_on_the_way(company, ways, message, real, earlier)
  }
}

// A group gives the caller's colleagues copies of their own, which are beside the point. So this is
// just the mailboxes on the way to the caller, wherever those send mail, and whatever leads there.
// Any addresses in `also` are followed too.
pub fn follow(interview: Interview, ways: [Address], also: [Address] = []) -> List<Address> {
  claim is_sealed(interview.company, result) and result.has(interview.caller)
  claim every look in interview.looks { is_in_view(result, look.place) }
  claim every address in also { result.has(address) }

  wiring = interview.company.wiring()
  var roots = ways.filter(way => interview.company.mailbox(way) is not none)
  if interview.address is some(address) {
    ahead = reach(wiring, [address])
    roots = if ways.has(address) { roots.filter(root => ahead.has(root)) } else { [address] }
  }

  var ends = reach(wiring, roots)
  ends.append(interview.looks.filter_map(look => look.place.mailbox))
  ends.extend(also)
  ends.push(interview.caller)
  upstream(wiring, ends)
}

fn starting_facts(interview: Interview, ways: [Address]) -> List<Facts> {
  claim every message: Message {
    fits_any(result, message) == fits_answers(interview, ways, message)
  }

  claim every tests: List<Test> {
    most_cases(result, tests) <= combinations(interview, ways, tests)
  }

  claim every facts in result {
    facts.is_subject_whole == (interview.subject is some(:whole(_)))
  }

  addresses: List<Address> = if interview.address is some(address) { [address] } else { copy ways }
  senders = possible_senders(interview)
  kinds: List<Attachments> = if interview.attachments is some(kind) {
    [kind]
  } else {
    Attachments.all
  }

  var starts = List<Facts>()
  for at, address in addresses {
    invariant every message: Message {
      fits_any(starts, message)
        == (addresses[..at].has(message.address)
          and senders.has(message.sender)
          and kinds.has(message.attachments)
          and could_be_worded(interview.subject, message.subject))
    }

    invariant every tests: List<Test> {
      most_cases(starts, tests)
        <= at * (
          senders.most_cases(tests) * kinds.size
            * two_to_the(phrases_left(interview.subject, tests))
        )
    }

    if Facts.of(address, senders, kinds, interview.subject) is some(facts) { starts.push(facts) }
  }

  starts
}

fn possible_senders(interview: Interview) -> Senders {
  claim every sender: Address { result.has(sender) == could_be_from(interview, sender) }

  match interview.sender {
    some(:known(address)) => Senders.only(address)
    some(:stranger) => Senders.anyone(except: sender_tests(interview.company))
    none => Senders.anyone()
  }
}

pub fn places_in(cases: [Case]) -> List<Place> {
  claim every place: Place {
    result.has(place) == any case in cases { lands_in(case.visits, place) }
  }

  var places = List<Place>()
  for case in cases { add_places(edit places, case.visits) }

  places
}

fn add_places(edit places: List<Place>, visits: [Visit]) {
  claim every place: Place {
    places.has(place) == ((old places).has(place) or lands_in(visits, place))
  }

  if ends_in_quarantine(visits) and not places.has(quarantine) { places.push(quarantine) }
  for visit in visits {
    place = Place { mailbox: visit.address, folder: visit.folder else continue }
    if not places.has(place) { places.push(place) }
  }
}

// A case lands where the real message does, so honest looks never rule out the case that
// really happened.
pub proof fn lands_alike(followed: [Address], real: [Visit], listed: [Visit]) {
  require agree(followed, real, listed)
  claim every place: Place {
    lands_in(listed, place) == (lands_in(real, place) and is_in_view(followed, place))
  }
}
