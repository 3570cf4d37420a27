import ./examples { backlog_of }

const types = """
  \{"remove": \{"cancels": \{"install": "same_target"}, "replaces": \{"remove": "same_target"}},
   "upgrade": \{"replaces": \{"install": "same_target"}},
   "sideload": \{"replaces": \{"upgrade": "same_target"}},
   "suite": \{"replaces": \{"sideload": "any_target"}},
   "purge": \{"replaces": \{"remove": "same_target"}},
   "migrate": \{"follows": \{"upgrade": "same_target"}},
   "reconfigure": \{"replaces": \{"configure": "same_target"}},
   "configure": \{"follows": \{"install": "same_target"}},
   "restart": \{"follows": \{"install": "any_target"}}}
  """

fn undoes(backlog: Str) -> Bool {
  entries = backlog_of(types, backlog)
  entries[1].undoes(entries[0])
}

test undoes {
  "install maps, remove maps"  => true
  "upgrade maps, remove maps"  => true
  "sideload maps, remove maps" => true
  "suite, remove maps"         => true
  "upgrade maps, purge maps"   => true
  "upgrade mail, purge maps"   => false
  "install mail, remove maps"  => false
  "sideload mail, remove maps" => false
  "remove maps, remove maps"   => false
  "restart maps, remove maps"  => false
}

fn clashes(backlog: Str) -> Bool {
  entries = backlog_of(types, backlog)
  entries[1].clashes_with(entries[0])
}

test clashes {
  "remove maps, install maps"    => true
  "remove maps, upgrade maps"    => true
  "upgrade maps, remove maps"    => true
  "install maps, sideload maps"  => true
  "upgrade maps, restart"        => true
  "restart, upgrade maps"        => false
  "restart, install maps"        => false
  "remove maps, upgrade mail"    => false
  "configure maps, remove maps"  => true
  "remove maps, configure maps"  => true
  "configure maps, install maps" => false
  "configure maps, remove mail"  => false
  "restart, remove maps"         => false
  "purge maps, upgrade maps"     => true
  "purge maps, upgrade mail"     => false
  "reconfigure maps, purge maps" => true
  "reconfigure maps, purge mail" => false
  "migrate maps, remove maps"    => true
}
