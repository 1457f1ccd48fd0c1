// Every dish that the stall has sold or tried.
import fields
import extra/data_table
import ../../src/menu { DishCard }
import ../../src/records
import ./dish_parts { Thumbnail }
import ./layout { Shell }
import ./record_parts { StandingLine }

// What the table sorts and searches by. `position` is the dish's in the query's list.
data Row { position: Int, name: Text, defenses: Int }

Row is fields.Fields

fn rows_for(cards: [DishCard]) -> List<Row> {
  var rows = List<Row>()
  for position, card in cards {
    rows.push(Row { position, name: card.name, defenses: card.defenses })
  }

  rows
}

view RecordsScreen() at "/dishes" in Shell {
  live cards = await Server.records.all_dishes()
  live columns = [
    data_table.column("name", "Dish"),
    data_table.column("defenses", "Defenses", numeric: true, searchable: false),
  ]
  live table =
    data_table.table(rows_for(@cards), row => row.name, @columns, default_sort: "-defenses")

  <title>"Records"</title>
  <div class="stack records">
    <hgroup><h1>"Records"</h1><p>"Every dish that the stall has sold or tried."</p></hgroup>
    <data_table.Search table={@table} label="Find a dish"/>
    <data_table.Table table={@table} label="Dishes" cards={false} empty="There are no dishes yet.">
      view cell(row, field) {
        card = @cards.get(row.position) else return
        if field == "name" { <DishCell card={card}/> } else { "{@table.cell_text(row, field)}" }
      }
    </data_table.Table>
    <data_table.Footer table={@table}/>
  </div>
}

view DishCell(card: DishCard) {
  <div class="dish">
    <Thumbnail picture={card.listing.picture}/>
    <div class="words">
      <a class="row-link" href="/dishes/{card.id}">{card.name}</a>
      <small><StandingLine standing={card.standing}/></small>
    </div>
  </div>
}
