// The tabs that show the caseload in different ways.
import widgets/tabs
import ./client_map { ClientMap }
import ./diary { Diary }
import ./returns_table { ReturnsTable }

table Book | label: Str {
  map      | "Map"
  list     | "List"
  journal  | "Journal"
}

pub view Books() {
  var book = Book.map

  <section class="panel" aria-label="Returns">
    <tabs.Tabs
      id="books"
      aria-label="Ways to see the returns"
      items={Book.all}
      selected={@book}
      on.select={@book = value}
    >
      view label(it) { {it.label} }
    </tabs.Tabs>
    <tabs.Panel id="books">
      match @book {
        :map => <ClientMap/>
        :list => <ReturnsTable/>
        :journal => <Diary/>
      }
    </tabs.Panel>
  </section>
}
