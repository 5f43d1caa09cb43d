// Calls to practice on. Each has a real message behind it, which the interview is never shown.
import ../mail/company { Company }
import ../mail/delivery { Place, deliver, lands_in }
import ../mail/message { Address, Detail, Message }
import ../mail/rules { inbox }
import ../trace/interview { Answer }
import ./harbor_finch { at, bank, customs, greta, ines, mateo, yusuf }
import ./samples { letter }

pub data Ticket {
  key number: Int,
  caller: Address,
  title: Text,
  complaint: Text,
  message: Message,
  // What the caller can't tell you.
  forgotten: List<Detail> = [],
}

pub const tickets: List<Ticket> = [
  Ticket {
    number: 101,
    caller: at("priya"),
    title: "The order that never came",
    complaint: "Café Lumen swear they sent their February order. I’ve got nothing, and now they’re out of beans.",
    message: letter(ines, "sales", "Wholesale order for February", :small),
    forgotten: [:address],
  },
  Ticket {
    number: 102,
    caller: at("marcus"),
    title: "An invoice is overdue",
    complaint: "Our grower is chasing an invoice that I’ve never seen. Those always get forwarded to me.",
    message: letter(mateo, "invoices", "Invoice 2291 with scanned certificates", :large),
    forgotten: [:attachments],
  },
  Ticket {
    number: 103,
    caller: at("lena"),
    title: "Suspiciously quiet",
    complaint: "I’ve been back from leave for three days. A customer says she wrote, but I haven’t had a single email.",
    message: letter(greta, "support", "Where is my subscription box?"),
  },
  Ticket {
    number: 104,
    caller: at("dana"),
    title: "No applicants at all",
    complaint: "A candidate rang to ask if we liked his application. What application?",
    message: letter(yusuf, "jobs", "Application for delivery driver", :small),
    forgotten: [:address, :subject],
  },
  Ticket {
    number: 105,
    caller: at("sam"),
    title: "Everyone else got it",
    complaint: "I turned up two hours late. Owen says that the new schedule went out to the whole roastery.",
    message: letter(at("owen"), "roastery", "Roast schedule: we start at six", :small),
  },
  Ticket {
    number: 106,
    caller: at("elif"),
    title: "Stuck at the port",
    complaint: "We’re paying storage on a container. The customs desk say they warned me last week.",
    message: letter(customs, "elif", "Notice: container 4471 is held for inspection", :small),
    forgotten: [:subject, :attachments],
  },
  Ticket {
    number: 107,
    caller: at("noor"),
    title: "The bank says it wrote",
    complaint: "The bank asked me to confirm something by email, apparently. I’ve been through my mail twice.",
    message: letter(bank, "noor", "Please confirm a payment of $18,400"),
    forgotten: [:subject],
  },
  Ticket {
    number: 108,
    caller: at("sam"),
    title: "Locked out of class",
    complaint: "My roasting course starts tonight. The school says it sent me my login, but nothing’s come.",
    message: letter("courses@roastschool.example", "sam", "Your password for the roasting course"),
  },
  Ticket {
    number: 109,
    caller: at("owen"),
    title: "Left out in the cold",
    complaint: "Our grower warned the roastery about the weather. Elif got it, and I never heard a thing.",
    message: letter(mateo, "roastery", "Freeze warning for the harvest"),
  },
  Ticket {
    number: 110,
    caller: at("marcus"),
    title: "Another unpaid bill",
    complaint: "Café Lumen say we owe them for our half of the market stall. I’ve had no invoice from them.",
    message: letter(ines, "invoices", "Invoice 310 for the market stall", :small),
  },
]

pub fn Ticket.reply(self, detail: Detail) -> Answer {
  if @forgotten.has(detail) { return :unknown(detail) }
  match detail {
    :address => :address(@message.address)
    :sender => :sender(@message.sender)
    :subject => :subject(@message.subject.line)
    :attachments => :attachments(@message.attachments)
  }
}

// The same message would get to the caller's Inbox if it were sent again.
pub fn Ticket.is_fixed(self, company: Company) -> Bool {
  lands_in(deliver(company, @message), Place { mailbox: @caller, folder: inbox })
}

// What the technician sees in a folder: the sample mail that lands there, and perhaps the message.
pub fn Ticket.folder_contents(self, company: Company, place: Place) -> List<Message> {
  (samples.samples + [@message])
    .filter(message => lands_in(deliver(company, message), place))
    .sorted_by(message => message.subject.line[..])
}
