// An errand's three seals, of which the earned ones are in wax.
import icons { Icon }
import ../rules/errands { Errand }
import ../rules/seals { Seal }

pub view Seals(errand: Errand, earned: List<Seal>) {
  <span class="seals">
    for seal in Seal.all {
      <span class="seal" class.earned={earned.has(seal)}>
        <span class="wax">
          match seal {
            :agreed => <Icon name={icons.handshake}/>
            :brisk => <Icon name={icons.flame}/>
            :cherished => <Icon name={icons.heart}/>
          }
        </span>
        <span class="sr-only">
          if earned.has(seal) { "Earned: " } else { "Not earned: " }
        </span>
        {condition(seal, errand)}
      </span>
    }
  </span>
}

fn condition(seal: Seal, errand: Errand) -> Text {
  match seal {
    :agreed => "Agreed"
    :brisk => "Within {errand.par} turns"
    :cherished => "With full trust"
  }
}
