// The part of the coach's form that names who comes off, if the new limits are too tight for all.
import extra/data_table
import ../../share/swimming { Limits, stopwatch }
import ../../src/less_room

// The form reads `leaving` from the fields that are drawn, so it names nobody while this is hidden.
pub view ComingOff(id: Text, limits: Limits) {
  var query = data_table.Query { page_size: 120 }  // The largest pool is one page.
  live confirmed = Server.less_room.candidates(id)
  live columns = [
    data_table.column("name", "Name", cell_class: "typed"),
    data_table.column("lane", "Lane"),
    data_table.column("pace", "Pace"),
    data_table.column("email", "Email", cell_class: "typed"),
  ]
  live table = data_table.table(
    @confirmed,
    it => "{it.id}",
    @columns,
    query: @query,
    selectable: true,
    on.query: @query = value,
  )
  live leaving = @table.selected_rows().map(it => it.id)
  live all_fit = Server.less_room.rest_fit(id, limits, [])
  live rest_fit = Server.less_room.rest_fit(id, limits, @leaving)

  if @all_fit == false {
    <div class="card stack coming-off">
      <hgroup>
        <h2>"Who comes off?"</h2>
        <p>
          "Not everyone fits these limits. Those you choose will lose their place, and be told by email."
        </p>
      </hgroup>
      <data_table.Table table={@table} label="Confirmed swimmers" style.max-height="28rem">
        view cell(swimmer, field) {
          if field == "pace" {
            "{stopwatch(swimmer.pace)}"
          } else {
            "{@table.cell_text(swimmer, field)}"
          }
        }
      </data_table.Table>
      for named in @leaving key "{named}" { <input type="hidden" name="leaving" value="{named}"/> }
      <p
        role="status"
        class="alert"
        class.success={@rest_fit == true}
        class.warning={@rest_fit == false}
      >
        "{@leaving.size} chosen. "
        match @rest_fit {
          some(true) => "The rest would fit."
          some(false) => "The rest wouldn't fit."
          none => "Checking…"
        }
      </p>
    </div>
  }
}
