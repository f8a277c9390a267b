expect PassSet.of(["b", "a", "b"]) == PassSet.of(["a", "b"])
expect PassSet.of(["a", "b"]) != PassSet.of(["a", "b", "c"])

expect PassPair.of("b", "a") == PassPair.of("a", "b")
expect PassPair.of("a", "a") != PassPair.of("a", "b")
