// Keeps a tab's notices from the room. They outlive the screen that they came from, and can quote a
// note or give away a favorite or a pick. room_layout.css only hides them, so they're still there
// on their owner's next screen.
import notices { Notices }
import ./layout { Layout }

// Goes around the big screen, and so around a refusal or a sign-in that takes its place.
pub view RoomLayout(children: view()) in Layout {
  <div class="room">
    children()

    // The room does need to know if what it sees is out of date.
    <Notices status class="alert warning outage">
      view show(notice) {
        if notice.kind is :out_of_date { "{notice.text} " <notices.Buttons notice={notice}/> }
      }
    </Notices>
  </div>
}
