// A picture of a finished tile to keep, with its words written beneath it.
import browser
import ../scene { Scene }
import ./picture

const tile_width = 1500
const tile_height = 930
const margin = 70
const caption_height = 110

pub fn download(scene: Scene) {
  name = "{scene.history[0].word()}-to-{scene.face().word()}.png".lower_ascii()
  image = await paint(scene).convert_to_blob()
  Files.download(File([image], name, type: "image/png"))
}

fn paint(scene: Scene) -> OffscreenCanvas {
  tile = document.create_element("canvas")
  tile.width = tile_width
  tile.height = tile_height
  picture.paint(tile, scene)

  card = OffscreenCanvas(tile_width + 2 * margin, tile_height + caption_height + 2 * margin)
  pen = card.get_context("2d") else panic("a new canvas can be drawn on")
  pen.fill_style = "#2a221d"
  pen.fill_rect(0, 0, card.width, card.height)
  pen.draw_image(tile, margin, margin)

  words = scene.history.map(face => face.word()).join(" › ")
  pen.text_align = :center
  pen.fill_style = "#ece1ca"
  pen.font = "44px Georgia, serif"
  pen.fill_text(words, card.width / 2, card.height - 100, tile_width)
  pen.fill_style = "#b3a595"
  pen.font = "italic 28px Georgia, serif"
  pen.fill_text("One More Scratch", card.width / 2, card.height - 46)
  card
}
