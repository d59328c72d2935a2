// Counts the space that removing names would free. A file's space is freed with its last name.
import ./tree { File, FileId }

type Account { space: Int, names_left: Size }

pub type Ledger { accounts: List<Account>, pub readonly freed: Int }

pub fn Ledger.new(files: [File]) -> Ledger {
  accounts = files.map(file => Account { space: file.space, names_left: file.name_count() })
  Ledger { accounts, freed: 0 }
}

pub fn Ledger.remove_name(edit self, file: FileId) {
  require @accounts[file].names_left > 0

  edit account = @accounts[file]
  account.names_left -= 1
  if account.names_left == 0 { @freed += account.space }
}
