import ./headings { Heading }
import ./samples

test "a passage can be read as if there were no default scheme" {
  plain = samples.converter(:iast)
  converter = Converter { ..plain, default_scheme: "hk" }
  for heading in [Heading.absent, :names(["slp1"]), :unusable(:unclosed)] {
    for body in ["ziva", "slp1: ziva", "शिव", "pA.sU."] {
      source = heading.source(default_scheme: none)
      expect understand(converter, body, source) == understand(plain, body, source)
    }
  }
}
