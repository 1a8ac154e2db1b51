test "a file names each node whose log it's taken to be part of" {
  for name in ["c.log", "c.log.0", "c.log.12", "c.log.1.gz", "c.log-20270108", "c.log.old.zst"] {
    expect nodes_of(name) == ["c"]
  }

  for name in ["c.log.old", "c.logs", "c.log1", "c.LOG", "c", "log", ".log", ".c.log", ""] {
    expect nodes_of(name) == []
  }

  for node in ["node.1", "my.logger", "a.log", "é.ü", "host:80"] {
    expect nodes_of("{node}.log") == [node] and nodes_of("{node}.log.1") == [node]
  }

  expect nodes_of("a.log.1.log") == ["a", "a.log.1"]
}
