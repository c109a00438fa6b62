// Goes around the family's screens.
import icons
import ../../src/account
import ./layout { AccountMenu, Brand, Layout, NavLink }

pub view FamilyLayout(circle_id: Text, children: view()) at "/family/{circle_id}" in Layout {
  live name = await Server.account.my_name()

  task live { await Server.follow_changes() }

  <div class="shell">
    <header>
      <Brand/>
      <nav>
        <NavLink to="/family/{circle_id}" icon={icons.clipboard_list} label="Board"/>
        <NavLink to="/family/{circle_id}/history" icon={icons.heart} label="History"/>
        <NavLink to="/family/{circle_id}/people" icon={icons.users} label="Circle"/>
        <NavLink to="/family/{circle_id}/home" icon={icons.house} label="Our home"/>
      </nav>
      <AccountMenu name={@name}/>
    </header>
    <main class="flow page">children()</main>
  </div>
}
