// The buttons at the top of an engine's season.
import browser
import calls
import icons { Icon }
import router
import widgets/dialog
import widgets/menus
import ../../src/hires
import ../../src/overview { HirePage }
import ./booking_dialog { BookingDialog }
import ./log_file
import ./proposal { ProposeDialog }
import ./swaps

pub view HireActions(page: HirePage, memory: swaps.memory) {
  live decision = calls.deciding_on(page.hire)
  var is_booking = false
  var is_proposing = false

  action remove() {
    skip if running

    if await dialog.confirm(
      "Remove this hire of {page.hire.plate.name}?",
      detail: "This is for a hire that was entered by mistake.",
      accept: "Remove it",
      is_destructive: true,
    ) {
      await Server.hires.remove(@decision.seen)
      router.replace("/?season={page.season.id}")
    }
  }

  <div class="row end actions">
    <menus.Menu>
      view label() { "More" <Icon name={icons.chevron_down}/> }
      <menus.MenuItem on.click={Files.download(File([log_file.text(page)], log_file.name(page)))}>
        "Download as a spreadsheet"
      </menus.MenuItem>
      <menus.MenuItem on.click={Window.print()}>"Print"</menus.MenuItem>
      if page.may.manage {
        <menus.MenuItem on.click={@is_proposing = true}>"Propose new terms"</menus.MenuItem>
      }
      if page.may.remove {
        <menus.MenuItem on.click={remove()}>"Remove this hire"</menus.MenuItem>
      }
    </menus.Menu>
    if page.may.write_log {
      <button class="primary" on.click={@is_booking = true}>"Book days"</button>
    }
  </div>
  if @is_proposing {
    <ProposeDialog hire={page.hire} memory={memory} on.close={@is_proposing = false}/>
  }
  if @is_booking {
    <BookingDialog
      hire={page.hire}
      season={page.season.details}
      today={page.today}
      on.close={@is_booking = false}
    />
  }
}
