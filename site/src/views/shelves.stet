// The catalog of parts, with how many of each are in the cupboard.
import fields
import icons { Icon }
import extra/data_table { Query }
import widgets/dialog
import ../drawings/parts { PartDrawing }
import ../rules/catalog { Part }
import ../rules/ports { gigabits }
import ../stock

// `rate` and `pictures` are those of the part's inlet. `count` is only for sorting.
data Row { part: Part, title: Text, rate: Int, pictures: Int, price: Int, count: Size }
Row is fields.Fields

fn row_for(part: Part, count: Size) -> Row {
  inlet = part.inlet()
  Row {
    part,
    title: part.title,
    rate: inlet.rate,
    pictures: inlet.pictures,
    price: part.price,
    count,
  }
}

pub view Shelves(on.close) {
  var query = Query {}

  // The rows go by the stock as it was when they were last sorted, so a changed count moves none.
  var stock_when_sorted = stock.contents
  live rows = Part.all.map(part => row_for(part, @stock_when_sorted.count(part)))
  live columns = [
    data_table.column("title", "Part", width: 370, cell_class: "wrap"),
    data_table.column("rate", "Gb/s", width: 90, searchable: false),
    data_table.column("price", "Price", width: 80, searchable: false),
    data_table.column("count", "In stock", width: 140, searchable: false),
  ]
  live table = data_table.table(
    @rows,
    row => row.part.name,
    @columns,
    @query,
    is_paged: false,
    on.query: show(value),
  )

  fn show(next: Query) {
    if next.sort != @query.sort { @stock_when_sorted = stock.contents }
    @query = next
  }

  // A field that's removed while it has the focus never reports what was typed in it.
  action close() {
    skip if running

    Window.focus("close-cupboard")
    await next_draw()
    await on.close()
  }

  <dialog.Sheet side={:right} class="shelves" aria-label="The cupboard" on.close={close()}>
    <header>
      <hgroup>
        <h2>"The cupboard"</h2>
        <p>"Fixes use these spares before anything is bought. The counts stay in this browser."</p>
      </hgroup>
      <button id="close-cupboard" class="ghost icon" aria-label="Close" on.click={close()}>
        <Icon name={icons.x}/>
      </button>
    </header>
    <div class="row">
      <data_table.Search table={@table} label="Search the parts"/>
      <button class="ghost end" on.click={stock.ask_to_reset()}>"Reset the stock"</button>
    </div>
    <data_table.Table table={@table} label="Parts">
      view cell(row, field) {
        match field {
          "title" => <Title row={row}/>
          "rate" => if row.rate == 0 { "No video" } else { {gigabits(row.rate)} }
          "price" => "${row.price}"
          else => <Counter part={row.part} count={stock.contents.count(row.part)}/>
        }
      }
    </data_table.Table>
  </dialog.Sheet>
}

view Title(row: Row) {
  <div class="title">
    <div class="thumb"><PartDrawing part={row.part}/></div>
    <div><strong>{row.title}</strong><small>{habit(row)}</small></div>
  </div>
}

// What else decides where the part can be used.
fn habit(row: Row) -> Text {
  pictures = row.pictures.with_noun("picture", "pictures")
  match row.part.kind {
    :dock => "Passes {pictures}"
    :graphics => "Draws {pictures} from USB data"
    :cable | :adapter => if row.part.inlet().flow == :either {
      "Works either way round"
    } else {
      "One-way"
    }
  }
}

// At 0, One fewer does nothing. It isn't `disabled`, since it would then lose the focus.
view Counter(part: Part, count: Size) {
  <div class="counter" class.none-left={count == 0}>
    <button
      class="icon small"
      aria-label="One fewer {part.title}"
      aria-disabled={count == 0}
      on.click={stock.remove_one(part)}
    >
      <Icon name={icons.minus}/>
    </button>
    <input
      inputmode="numeric"
      aria-label="{part.title} in stock"
      value={count}
      on.change={stock.set_count(part, value)}
    />
    <button class="icon small" aria-label="One more {part.title}" on.click={stock.add_one(part)}>
      <Icon name={icons.plus}/>
    </button>
  </div>
}
