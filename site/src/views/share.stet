// Shows a link, and says whether it could be copied.
import ./card { Card }

pub data Shared { address: Text, word_count: Int, was_copied: Bool? = none }

pub view Share(shared: Shared, on.close) {
  <Card title="Share" on.close={on.close()}>
    <p>
      if shared.word_count > 1 {
        "This link sends this tile's {shared.word_count} words. They stay hidden until your friend "
        "has finished a tile from the same start."
      } else {
        "This link sends just the start. Share a finished tile to send its words too."
      }
    </p>
    <label>"Link" <textarea readonly autofocus value={shared.address}></textarea></label>
    <p id="copied" role="status">
      match shared.was_copied {
        some(true) => "The link has been copied."
        some(false) => "This browser wouldn't copy the link, so copy it from here."
        none => ""
      }
    </p>
  </Card>
}
