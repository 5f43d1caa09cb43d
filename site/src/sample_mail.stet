// The screen that lists the sample mail, and where each message ends up today.
import fields
import extra/data_table { DataTable, column }
import ./app { Frame }
import ./demo/samples { samples }
import ./loops/search { loops_in }
import ./mail/company { Company }
import ./mail/delivery { deliver, endings }
import ./mail/message { Message }
import ./settings
import ./words/names { ending_name, loop_name, short }

data Row { subject: Text, sender: Text, address: Text, attachments: Text, endings: Text }
pub Row is fields.Fields

fn row_of(company: Company, sample: Message) -> Row {
  visits = deliver(company, sample)
  looped = loops_in(visits).map(members => "Loops through {loop_name(company, members)}")
  outcomes = endings(company, visits).map(ending => ending_name(company, ending)) + looped
  Row {
    subject: sample.subject.line,
    sender: company.name_of(sample.sender),
    address: short(company, sample.address),
    attachments: match sample.attachments {
      :nothing => "None"
      :small => "Small"
      :large => "Over 10 MB"
    },
    endings: if outcomes.is_empty() { "Nowhere" } else { outcomes.join("\n") },
  }
}

view SampleMail() at "/samples" in Frame {
  live rows = samples.map(sample => row_of(settings.company, sample))
  live columns = [
    column("subject", "Subject", width: 330),
    column("sender", "From", filter: true, width: 200),
    column("address", "To", filter: true, width: 110),
    column("attachments", "Attachments", width: 120),
    column("endings", "Ends up"),
  ]
  live table = data_table.table(@rows, row => row.subject, @columns, is_paged: false)

  <main class="samples">
    <title>"Sample mail · Where Did That Email Go"</title>
    <hgroup>
      <h1>"Sample mail"</h1>
      <p class="muted">
        "An ordinary week’s mail, and where the settings send it now. Every fix is tried out on these {samples.size} messages."
      </p>
    </hgroup>
    <div class="panel">
      <DataTable table={@table} label="Sample mail">
        view cell(row, field) {
          if field == "endings" {
            <ul class="outcomes">
              for outcome in row.endings.lines() { <li>{outcome}</li> }
            </ul>
          } else {
            "{@table.cell_text(row, field)}"
          }
        }
      </DataTable>
    </div>
  </main>
}
