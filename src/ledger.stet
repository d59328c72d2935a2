// Counts the space that removing names would free. A file's space is freed with its last name.
import ./tree { File, FileId }

type Account { space: Int, names_left: Size }

pub type Ledger { accounts: List<Account>, pub readonly freed: Int }
  // Each file counts once however many names it had, and not at all while it has one left.
  claim @freed == @accounts.sum(account => if account.names_left == 0 { account.space } else { 0 })

pub fn Ledger.new(files: [File]) -> Ledger {
  claim result.accounts.size == files.size and result.freed == 0
  claim every id, file in files {
    result.accounts[id].space == file.space
      and result.accounts[id].names_left >= max(file.links, file.names.size)
  }

  accounts = files.map(file => Account { space: file.space, names_left: file.name_count() })
  Ledger { accounts, freed: 0 }
}

pub fn Ledger.remove_name(edit self, file: FileId) {
  require @accounts[file].names_left > 0
  claim @accounts.size == (old @accounts).size
  claim every id, account in @accounts {
    account.space == (old @accounts)[id].space
      and account.names_left == (old @accounts)[id].names_left - if id == file { 1 } else { 0 }
  }

  edit account = @accounts[file]
  account.names_left -= 1
  if account.names_left == 0 { @freed += account.space }
}
