// What the family asked for on days gone by, and who came.
import icons { Icon }
import locale
import extra/data_table { DataTable }
import widgets/dialog
import ../../src/history { PastRequest }
import ./family_layout { FamilyLayout }

view HistoryScreen(circle_id: Text) at "/family/{circle_id}/history" in FamilyLayout {
  live past = await Server.history.list(circle_id)
  live times_helped = @past.count(it => it.helper is not none)

  <title>"History"</title>
  <hgroup>
    <h1>"History"</h1>
    if @times_helped > 0 {
      times = if @times_helped == 1 { "once" } else { "{@times_helped} times" }
      <p>"Your friends have come through {times}."</p>
    }
  </hgroup>
  if @past.is_empty() {
    <p class="empty">"Requests move here once their day has gone by."</p>
  } else {
    <HistoryTable circle_id={circle_id} past={@past}/>
  }
}

view HistoryTable(circle_id: Text, past: List<PastRequest>) {
  var thanking: PastRequest? = none
  live columns = [
    data_table.column("title", "Request"),
    data_table.column("day", "Day"),
    data_table.column("helper", "Who helped"),
    data_table.actions_column("Actions", width: 220),
  ]
  live table = data_table.table(past, row => "{row.number}", @columns, default_sort: "-day")

  <DataTable table={@table} label="Past requests">
    view cell(row, field) {
      match field {
        "title" => <strong>{row.title}</strong>
        "day" => <span class="day">{locale.date(row.day)}</span>
        "helper" => <span class="helper" class.muted={row.helper is none}>
          {row.helper else "Nobody was left"}
        </span>
        else => <RowButtons circle_id={circle_id} row={row} on.thank={@thanking = row}/>
      }
    }
  </DataTable>
  if @thanking is some(row) {
    <ThanksDialog key={row.number} circle_id={circle_id} row={row} on.close={@thanking = none}/>
  }
}

view RowButtons(circle_id: Text, row: PastRequest, on.thank) {
  <div class="row row-buttons">
    if row.is_thanked {
      <span class="badge success">"Thanked"</span>
    } else if row.helper is some(name) {
      <button class="small" aria-label="Thank {name} for {row.title}" on.click={on.thank()}>
        <Icon name={icons.heart}/>"Thank"
      </button>
    }
    <a class="button ghost small" href="/family/{circle_id}/ask?like={row.number}">"Ask again"</a>
  </div>
}

view ThanksDialog(circle_id: Text, row: PastRequest, on.close) {
  <dialog.Dialog aria-label="Say thanks" on.close={on.close()}>
    <form
      on.submit={
        await Server.history.thank(circle_id, row.number, form)
        on.close()
      }
    >
      <h2>"Thank {row.helper else "them"}"</h2>
      <div><label>"Your note" <textarea name="thanks" rows="3"></textarea></label></div>
      <footer>
        <button class="primary">"Send thanks"</button>
        <button type="button" class="ghost" on.click={on.close()}>"Not now"</button>
      </footer>
    </form>
  </dialog.Dialog>
}
