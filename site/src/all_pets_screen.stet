// Every pet that the kennel knows, so that staff can look one up or book it in.
import extra/data_table { DataTable }
import ../../src/desk
import ./layout { Shell }

view AllPetsScreen() at "/all-pets" in Shell {
  live all_pets = await Server.desk.all_pets()
  live columns = [
    data_table.column("name", "Name"),
    data_table.column("kind", "Breed"),
    data_table.column("owner", "Owner"),
    data_table.column("phone", "Number to call", sortable: false),
  ]
  live table = data_table.table(@all_pets, pet => pet.id, @columns, default_sort: "name")

  <title>"All pets"</title>
  <hgroup><h1>"All pets"</h1><p>"Open one to book a stay, or to read an old diary."</p></hgroup>
  <DataTable table={@table} label="Pets" empty="Pets are listed here once their owners add them.">
    view cell(pet, field) {
      match field {
        "name" => <a class="row-link" href="/pets/{pet.id}">{pet.name}</a>
        else => "{@table.cell_text(pet, field)}"
      }
    }
  </DataTable>
}
