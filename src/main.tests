import server/scenarios { anonymous }
import ./helpers { shoot, with_tower }

with scenarios

test "the service says that it's up" {
  with_tower(() => { expect anonymous().get("/healthz").status() == 200 })
}

test "a mistyped download gets 404, and not the page" {
  with_tower(() => {
    shoot(7, [0.0])
    reply = anonymous().get("/api/projects/tower/frame/7")
    expect reply.status() == 404 and reply.text_at("error") == "not_found"
  })
}

type Segment = projects | tower | frames | gaps | deflicker | cut | render | other
type Segments = List<Segment> where it.size <= 3

test "an address under /api answers only if README.md lists it" (rest: Segments, has_slash: Bool) {
  with_tower(() => {
    reads = ["gaps", "deflicker", "cut", "render"]
    listed = reads.map(it => "/api/projects/tower/{it}") + ["/api/projects"]
    for base in ["/api", "/api/projects", "/api/projects/tower"] {
      path = base + rest.map(it => "/{it.name}").join("") + if has_slash { "/" } else { "" }
      reply = anonymous().get(path)
      expect reply.header("content-type") == "application/json"
      expect reply.status() == if listed.has(path) { 200 } else { 404 }
    }
  })
}
