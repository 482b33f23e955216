// catalog COMMAND
//
// CATALOG_HOME names a folder. Its folders.json lists the collection's folders, and the links are
// kept in its saved/.
import cli
import error
import io
import json { Json }
import settings
import ./collection { Collection }
import ./commands { Catalog }
import ./ledger { Reference }
import ./numbering { OfferNumber }
import ./session
import ./store { Store }

// Keeps catalog references attached to their files, in the folders that $CATALOG_HOME/folders.json
// lists.
data Options { command: Command }

type Command =
  | link(reference: Reference, file: cli.File, Relink)  // tie a reference to a file
  | import_links(Relink)  // link lines of REFERENCE, tab, PATH
  | locate(reference: Reference)  // print where its file is now
  | history(reference: Reference)  // print how it got there
  | list  // print every reference, its state and its path
  | review  // print the doubtful and missing ones
  | choose(reference: Reference, file: cli.File)  // settle a doubt
  | pick(reference: Reference, n: OfferNumber)  // settle it with a number from review
  | relocate(from: cli.File, to: cli.File, Relocate)  // take a folder's references to its copy
  | retire(reference: Reference)  // stop following a reference
  | scan  // check every link now
  | watch  // follow changes until stopped

data Relink {
  replace: Bool,  // even if it's tied to another file
}

data Relocate {
  dry_run: Bool,  // say what would be linked, and link nothing
}

Options is cli.Cli { command as "COMMAND" }
Command is cli.Cli { locate as "where", import_links as "import" }

// The registrar is never told that a link is made until the ledger has been saved.
claim before commands.Catalog.acknowledge(_, _, _) { Store.change returned _ }

// Only she makes a link, and only Store.change saves one. The other saves are of a request,
// and of review's numbers.
claim never uses ledger.Ledger.link except [
  Catalog.link,
  Catalog.import_links,
  Catalog.choose,
  Catalog.pick,
]

claim never uses ledger.Ledger.relocate except [Catalog.save_relocation]
claim never uses io.save except [Store.change, Store.save_numbering, session.ask_or_take_over]
claim never uses files except [files.read, io.make_folders, io.lock, io.save, io.remove]

data Config is Json { folders: Folders }
type Folders = List<Path> where not it.is_empty(), "has to list at least one folder"

fn no_home() -> settings.Invalid { settings.invalid("CATALOG_HOME", "it isn't set") }

fn open_catalog() -> Catalog {
  config = settings.load(() => {
    settings.read_json<Config>(settings.path("CATALOG_HOME/folders.json") else fail no_home())
  })

  collection = Collection.new(config.folders)
  store = Store.open(settings.path("CATALOG_HOME/saved") else fail no_home())
  if collection.has(io.real_path(store.folder)) {
    fail error.other("CATALOG_HOME can't be inside the collection")
  }

  Catalog { collection, store }
}

fn run(command: Command, catalog: Catalog) -> u8 {
  match command {
    :link(reference, file, relink) => catalog.link(reference, file.path(), relink.replace)
    :import_links(relink) => catalog.import_links(relink.replace)
    :locate(reference) => return catalog.locate(reference)
    :history(reference) => catalog.show_history(reference)
    :list => catalog.list()
    :review => return catalog.review()
    :choose(reference, file) => catalog.choose(reference, file.path())
    :pick(reference, number) => catalog.pick(reference, number)
    :relocate(from, to, options) => return catalog.relocate(from.text(), to.path(), options.dry_run)
    :retire(reference) => catalog.retire(reference)
    :scan => return catalog.scan()
    :watch => catalog.watch()
  }

  0
}

fn main() -> u8 {
  options = cli.read<Options>("catalog") catch e { return cli.report(e) }
  catalog = open_catalog() catch e { return io.report(2, "catalog: {e}") }
  run(options.command, catalog) catch e { io.report(1, "catalog: {e}") }
}
