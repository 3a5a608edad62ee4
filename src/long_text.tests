// Someone can paste anything into a field, so each form has to say when it's too long.
import test_tabs { BrowserTab, css }
import server/scenarios
import ./helpers { Railway, busy_railway, challenge, day_address, paying }
import ./main { play }

with scenarios

type Form = record | raise | answer | book | engine | season | invite | payment | void

table Form.button(self) -> Str {
  :record  => "Record it"
  :raise   => "Send the challenge"
  :answer  => "Reject"
  :book    => "Book 1 day"
  :engine  => "Save engine"
  :season  => "Save season"
  :invite  => "Invite"
  :payment => "Record the payment"
  :void    => "Void it"
}

fn text_fields(form: Form) -> List<Text> {
  match form {
    :record => ["Note for the owner"]
    :raise => ["What happened?"]
    :answer => ["Your answer to the owner"]
    :book => ["Duty, if you know it"]
    :engine => ["Name or class", "Number"]
    :season => ["Name"]
    :invite => ["Their name"]
    :payment => ["Reference, if any"]
    :void => ["Reason, for the owner"]
  }
}

// Opens a form, and fills in all that it needs but its text.
fn open(railway: Railway, form: Form) -> BrowserTab {
  client = if form is :raise { railway.ann } else { railway.manager }
  tab = client.open_tab("{railway.jenny.address()}")
  match form {
    :record => tab.click("Sat 6 Feb: Worked")
    :raise => for target in ["Sat 6 Feb: Worked", "Challenge this entry"] { tab.click(target) }
    :answer => {
      _ = challenge(railway.ann, railway.jenny, "02-07", :worked)
      tab.visit(day_address(railway.jenny, "02-07"))
    }
    :book => for target in ["Book days", "Sat 27 Mar"] { tab.click(target) }
    :engine => {
      tab.visit("/engines")
      tab.click("Edit Jenny")
    }
    :season => {
      tab.visit("/seasons")
      tab.click("Edit Spring")
    }
    :invite => {
      tab.visit("/people")
      tab.click("Invite someone")
      tab.type("Their email", "di@example.com")
    }
    :payment => {
      tab.click("Record a payment")
      tab.type("Amount (£)", "1")
    }
    :void => {
      railway.manager.send(paying(railway.jenny, 1))
      tab.reload()
      tab.click("Void the payment of £1 on 1 March 2027")
    }
  }

  tab
}

test "each field that has too much in it gives its limit, and keeps what was typed" with test_tabs {
  set_time_limit(5m)
  form = each(Form.all)
  play(() => {
    (tab, fields, pasted) =
      (open(busy_railway(), form), text_fields(form), "Too long. ".repeat(200))

    // A field that's added to one of these forms has to be listed too.
    expect tab.count(css("dialog textarea, dialog input:not([type], [inputmode])")) == fields.size
    for field in fields { tab.type(field, pasted) }
    tab.click(form.button())
    expect tab.texts(css(".field-error")).count(message => message.contains("characters"))
      == fields.size
    for field in fields { expect tab.value(field) == pasted }
  })
}
