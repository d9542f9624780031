// A flag's number looks the same in the list and on the quilt, and nothing like a block's.
import icons { Icon }

pub view FlagNumber(number: Int, is_maker: Bool) {
  <span class="flag-number" class.is-maker={is_maker}><Icon name={icons.flag}/>"{number}"</span>
}
