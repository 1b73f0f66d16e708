import server/scenarios { anonymous }
import ./helpers { shoot, with_tower }

with scenarios

test "a mistyped download gets 404, and not the page" {
  with_tower(() => {
    shoot(7, [0.0])
    reply = anonymous().get("/api/projects/tower/frame/7")
    expect reply.status() == 404 and reply.text_at("error") == "not_found"
  })
}
