// The postage stamps that a visit can earn.
import icons { Icon }
import ../rules/visit { Stamp }

pub view Stamps(earned: List<Stamp>) {
  <ul aria-label="Stamps">
    for stamp in Stamp.all {
      <li class="stamp for-{stamp.name}" class.earned={earned.has(stamp)}>
        <span class="print">
          match stamp {
            :delivered => <Icon name={icons.mailbox}/>
            :located => <Icon name={icons.dog}/>
            :thrifty => <Icon name={icons.drafting_compass}/>
            :express => <Icon name={icons.zap}/>
          }
          if not earned.has(stamp) { <span class="sr-only">"Not earned: "</span> }
          {stamp.title}
        </span>
      </li>
    }
  </ul>
}
