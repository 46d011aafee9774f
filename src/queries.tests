import server/scenarios { anonymous }
import ./shop { is_error, with_shop }

test "a misspelled filter is refused, and doesn't list everything" with scenarios {
  with_shop(shop => {
    for (path, name) in [("/shipments?Heat=H1", "Heat"), ("/pieces?heat=H1&kind=remnant", "kind")] {
      reply = shop.inspector.get(path)
      expect is_error(reply, 400, "unknown_name") and reply.text_at("field") == name
      expect anonymous().get(path).status() == 401
    }
  })
}
