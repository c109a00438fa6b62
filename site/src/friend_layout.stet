// Goes around a friend's screens.
import icons
import ../../src/account
import ./layout { AccountMenu, Brand, Layout, NavLink }

pub view FriendLayout(circle_id: Text, children: view()) at "/helping/{circle_id}" in Layout {
  live name = await Server.account.my_name()

  task live { await Server.follow_changes() }

  <div class="shell">
    <header>
      <Brand/>
      <nav>
        <NavLink to="/helping/{circle_id}" icon={icons.inbox} label="Requests"/>
        <NavLink to="/helping/{circle_id}/offer" icon={icons.hand_heart} label="My offer"/>
      </nav>
      <AccountMenu name={@name}/>
    </header>
    <main class="flow page">children()</main>
  </div>
}
