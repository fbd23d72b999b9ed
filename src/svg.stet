// What the animation and the ladder both write their SVG with.
import markup

pub type Anchor = start | middle | end

pub fn bold(content: Html) -> Html { "<g font-weight='bold'>{content}</g>" }

pub fn decimal(number: F64, places: Int) -> Text {
  number.to_fixed(places).without_trailing_zeros()
}
