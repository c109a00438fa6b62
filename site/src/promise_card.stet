// A request that this friend has said yes to.
import time
import ../../src/helping { OwnPromise }
import ./request_card { RequestCard }

pub view PromiseCard(promise: OwnPromise, today: time.Date) {
  <RequestCard class.canceled={promise.is_canceled} request={promise.request} today={today}>
    if promise.is_canceled {
      <p class="status warning">"The family no longer needs this."</p>
    }
  </RequestCard>
}
