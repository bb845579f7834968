// What each trade could take in an empty storefront.
import fields
import extra/data_table { column }
import ../grid { Spot }
import ../session
import ../shopkeeper
import ../trade { Trade }

data ProspectRow { trade: Text, takings: Int, rent: Int }
ProspectRow is fields.Fields

fn prospect_rows(spot: Spot) -> List<ProspectRow> {
  Trade.all.map(trade => {
    plan =
      shopkeeper.best_plan(session.walks, session.town.shops, spot, trade, session.town.day + 1)
    ProspectRow { trade: trade.title, takings: plan.takings(), rent: trade.rent }
  })
}

pub view Prospects(spot: Spot) {
  live rows = prospect_rows(spot)
  live columns = [
    column("trade", "Trade", sortable: false),
    column("takings", "Would take", sortable: false, numeric: true),
    column("rent", "Rent", sortable: false, numeric: true),
  ]
  live prospects = data_table.table(@rows, row => row.trade, @columns)

  <data_table.Table table={@prospects} label="Prospects" cards={false}>
    view cell(row, field) {
      <span class.chosen={row.takings >= row.rent}>"{@prospects.cell_text(row, field)}"</span>
    }
  </data_table.Table>
}
