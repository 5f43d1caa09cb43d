// An ordinary week's mail, on which a fix is tried out.
import ../mail/message { Address, Attachments, Message }
import ../mail/subject { Subject }
import ./harbor_finch { at, bank, customs, greta, ines, job_board, mateo, offers, tracking, yusuf }

pub fn letter(
  sender: Address,
  to: Str,
  subject: Str,
  attachments: Attachments = :nothing,
) -> Message {
  Message { sender, address: at(to), subject: Subject(subject), attachments }
}

pub const samples: List<Message> = [
  letter(offers, "priya", "Flash sale: 40% off paper cups"),
  letter(offers, "priya", "Last day of our winter sale"),
  letter(offers, "priya", "Wholesale prices on lids, this week only"),
  letter(ines, "priya", "Can we move Thursday’s delivery?"),
  letter(at("marcus"), "priya", "Sales figures for December", :small),
  letter(at("noor"), "sales", "Sales targets for spring"),
  letter(greta, "sales", "Do you do gift boxes?"),
  letter(at("dana"), "everyone", "Fire drill on Friday"),
  letter(at("noor"), "everyone", "Notice: the yard is closed on Monday"),
  letter(mateo, "invoices", "Invoice 2274, Huila lot", :small),
  letter(offers, "invoices", "Invoice 88120 and our new catalog", :large),
  letter(mateo, "invoices", "Photos from the harvest", :large),
  letter(tracking, "invoices", "Statement of account", :small),
  letter(bank, "marcus", "Your January statement is ready"),
  letter(at("owen"), "marcus", "Receipt for the new burner", :small),
  letter(greta, "support", "Refund for a torn bag"),
  letter(ines, "support", "Grinder settings for the decaf"),
  letter(at("dana"), "lena", "Welcome back!"),
  letter(at("owen"), "tomas", "Tasting notes for the website", :small),
  letter(job_board, "dana", "Six new candidates this week"),
  letter(job_board, "jobs", "Promote your listing today"),
  letter(greta, "jobs", "Weekend barista role", :small),
  letter(at("owen"), "jobs", "A friend of mine would like to apply"),
  letter(at("elif"), "roastery", "Twelve sacks arrive on Tuesday"),
  letter(mateo, "roastery", "Cupping scores for the new lots", :small),
  letter(at("dana"), "sam", "Your first week"),
  letter(tracking, "elif", "Vessel has left Cartagena"),
  letter(tracking, "elif", "Arrival notice: no action needed"),
  letter(customs, "elif", "Entry summary for container 4410", :small),
  letter(offers, "elif", "Notice of changes to our terms"),
  letter(bank, "noor", "Payment sent to Finca Clara"),
  letter(at("marcus"), "noor", "Payment run for Friday", :small),
  letter(yusuf, "noor", "Good to meet you at the fair"),
  letter("help@secure-login.example", "marcus", "Your password expires today"),
  letter(offers, "owen", "Free lids with every order"),
  letter("news@cafelumen.example", "invoices", "Our spring menu"),
]
