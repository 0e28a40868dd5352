// The panel beside the picture.
import widgets/tabs
import ../hunter
import ../favorites
import ../rules/motif { Motif }
import ./about { About }
import ./bookmark_list { BookmarkList }
import ./compose { Compose }
import ./motifs { Motifs }
import ./sound_settings { SoundSettings }

type Tab = motifs | bookmarks | compose | about

pub view Panel() {
  var selected = Tab.motifs

  <aside>
    <tabs.Tabs
      id="panel"
      aria-label="Panel"
      items={Tab.all}
      selected={@selected}
      on.select={@selected = value}
    >
      view label(tab) {
        match tab {
          :motifs => "Motifs {hunter.hunt.found.size}/{Motif.all.size}"
          :bookmarks => "Bookmarks {favorites.bookmarks.all.size}"
          :compose => "Compose"
          :about => "About"
        }
      }
    </tabs.Tabs>
    <tabs.Panel id="panel" class="sheet">
      match @selected {
        :motifs => <Motifs/>
        :bookmarks => <BookmarkList/>
        :compose => <Compose/>
        :about => <About/>
      }
    </tabs.Panel>
    <SoundSettings/>
  </aside>
}
