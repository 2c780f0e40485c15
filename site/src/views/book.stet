// The summit book, and the picture of a record in it.
import fields
import icons { Icon }
import extra/data_table
import widgets/dialog
import ../game
import ../questions { ask_to_start }
import ../rules/book { Category }
import ../rules/climb { Climb }
import ../rules/mountain { Seed }
import ../rules/report
import ../summit_book
import ./panel { Panel }
import ./picture { Picture }

data Row is fields.Fields { seed: Seed }

// The record whose picture is open. Its climb is a copy, and is never played.
data Opened { category: Category, climb: Climb }

pub view BookDialog() {
  var opened: Opened? = none

  live rows = summit_book.book.seeds().map(seed => Row { seed })
  live columns = [
    data_table.column("mountain", "Mountain", has_data: false),
    data_table.column("heaviest", Category.heaviest.label, has_data: false),
    data_table.column("fastest", Category.fastest.label, has_data: false),
    data_table.actions_column("Actions", width: 190),
  ]
  live table = data_table.table(@rows, row => "{row.seed}", @columns)

  <Panel class="book" aria-label="Summit book">
    <header>
      <h2>"Summit book"</h2>
      <button autofocus on.click={game.close_panel()}>"Close"</button>
    </header>
    if @rows.is_empty() {
      <p>
        "The book is empty. Reach a summit, and your heaviest and fastest climbs are kept here."
      </p>
    } else {
      <p>"Choose a record to see its picture."</p>
      <data_table.Table table={@table} label="Records">
        view cell(row, field) {
          if Category.from_name(field) is some(category) {
            <Record seed={row.seed} category={category} on.open={@opened = value}/>
          } else if field == "actions" {
            <Actions seed={row.seed}/>
          } else {
            <strong>"Mountain {row.seed}"</strong>
          }
        }
      </data_table.Table>
    }
  </Panel>
  if @opened is some(opened) {
    <RecordDialog opened={opened} on.close={@opened = none}/>
  }
}

view Record(seed: Seed, category: Category, on.open: Opened) {
  records = summit_book.book.mountains.get(seed) else return
  figures = report.figures(records.holder(category))

  <button
    class="ghost small record"
    aria-label="{category.label} on mountain {seed}: {figures}"
    on.click={on.open(Opened { category, climb: Climb.resume(records.holder(category)) })}
  >
    <Icon name={icons.image}/>{figures}
  </button>
}

view Actions(seed: Seed) {
  fn forget() {
    detail = "Its records and their pictures will be removed from the summit book."
    if await dialog.confirm(
      "Forget mountain {seed}?",
      detail: detail,
      accept: "Forget",
      is_destructive: true,
    ) {
      summit_book.forget(seed)
    }
  }

  <div class="row">
    <button
      class="small"
      aria-label="Climb it: mountain {seed}"
      on.click={await ask_to_start(seed)}
    >
      "Climb it"
    </button>
    <button class="small ghost" aria-label="Forget mountain {seed}" on.click={await forget()}>
      "Forget"
    </button>
  </div>
}

view RecordDialog(opened: Opened, on.close) {
  title = "{opened.category.label} on mountain {opened.climb.mountain.seed}"

  <dialog.Dialog class="picture-page" aria-label={title} on.close={on.close()}>
    <h1>{title}</h1>
    <Picture id="record-poster" climb={opened.climb}>
      <button on.click={on.close()}>"Back to the book"</button>
    </Picture>
  </dialog.Dialog>
}
