// The picture on each trade's sign.
import icons { Icon }
import ../trade { Trade }

pub view Emblem(trade: Trade) {
  <Icon
    name={match trade {
      :baker => icons.croissant
      :barber => icons.scissors
      :stickers => icons.sticker
      :florist => icons.flower_2
      :books => icons.book_open
      :lutes => icons.guitar
      :clocks => icons.alarm_clock
      :telescopes => icons.telescope
    }}
  />
}
