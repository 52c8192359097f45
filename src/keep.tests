import ./fixtures { plain_plan }
import ./patterns { Patterns }

test "covered files and links are kept with their folders, unless they're sensitive" {
  candidates = [
    Entry { path: "answers" },
    Entry { path: "wave", kind: :folder },
    Entry { path: "wave/docs", kind: :folder },
    Entry { path: "wave/docs/codebook" },
    Entry { path: "wave/docs/empty", kind: :folder },
    Entry { path: "wave/docs/latest", kind: :link },
    Entry { path: "wave/docs/private", kind: :folder },
    Entry { path: "wave/docs/private/names" },
    Entry { path: "wave/draft" },
  ]
  plan = Plan {
    ..plain_plan(),
    keep: Patterns.parse(["docs/"]),
    sensitive: Set.of(["wave/docs/private/names"]),
  }

  Split { kept, searched } = split(candidates, plan)
  expect kept.map(entry => entry.path)
    == ["wave", "wave/docs", "wave/docs/codebook", "wave/docs/latest"]
  expect searched.map(entry => entry.path)
    == ["answers", "wave/docs/empty", "wave/docs/private", "wave/docs/private/names", "wave/draft"]
}
