// What the tests know about keyboards. It's written out by hand, and not worked out from the rows.
import ./keyboard { Keyboard }

// Each key, and the keys that touch it.
fn touching(keyboard: Keyboard) -> Str {
  match keyboard {
    :qwerty => """
      q:wa w:qeas e:wrsd r:etdf t:ryfg y:tugh u:yihj i:uojk o:ipkl p:ol
      a:qwsz s:weadzx d:ersfzxc f:rtdgxcv g:tyfhcvb h:yugjvbn j:uihkbnm k:iojlnm l:opkm
      z:asdx x:sdfzc c:dfgxv v:fghcb b:ghjvn n:hjkbm m:jkln
      """
    :spanish => """
      q:was w:qeasd e:wrsdf r:etdfg t:ryfgh y:tughj u:yihjk i:uojkl o:ipklñ p:olñ
      a:qws s:qweadz d:wersfzx f:ertdgxc g:rtyfhcv h:tyugjvb j:yuihkbn k:uiojlnm l:iopkñm ñ:opl
      z:sdx x:dfzc c:fgxv v:ghcb b:hjvn n:jkbm m:kln
      """
    :qwertz => """
      q:was w:qeasd e:wrsdf r:etdfg t:rzfgh z:tughj u:zihjk i:uojkl o:ipklö p:oülöä ü:pöä
      a:qws s:qweady d:wersfyx f:ertdgyxc g:rtzfhxcv h:tzugjcvb j:zuihkvbn k:uiojlbnm l:iopkönm
      ö:opüläm ä:püö
      y:sdfx x:dfgyc c:fghxv v:ghjcb b:hjkvn n:jklbm m:klön
      """
    :azerty => """
      a:zqs z:aeqsd e:zrsdf r:etdfg t:ryfgh y:tughj u:yihjk i:uojkl o:ipklm p:olm
      q:azs s:azeqdw d:zersfwx f:ertdgxc g:rtyfhcv h:tyugjvb j:yuihkbn k:uiojln' l:iopkm' m:opl
      w:sdx x:dfwc c:fgxv v:ghcb b:hjvn n:jkb' ':kln
      """
    :russian => """
      й:цфы ц:йуфыв у:цкыва к:уевап е:кнапр н:егпро г:ншрол ш:гщолд щ:шзлдж з:щхджэ х:зжэ
      ф:йцыя ы:йцуфвяч в:цукыаячс а:укевпчсм п:кенарсми р:енгпомит о:нгшрлить л:гшщодтьб
      д:шщзлжьбю ж:щзхдэбю э:зхжю
      я:фывч ч:ываяс с:вапчм м:апрси и:промт т:ролиь ь:олдтб б:лджью ю:джэб
      """
  }
}

// Each key, and the letters that holding it down gives.
pub const held = """
  a:àáâãäåāăąǎạấæǣǽ c:çćĉčċ d:ďđ e:èéêëēėęěẹệ g:ğĝģġ h:ĥ i:ìíîïīįı j:ĵ k:ķ l:ĺļľł n:ñńņň
  o:òóôõöōőơøǿœ r:ŕř s:śŝşšșß t:ţťț u:ùúûüūŭůűųưǘ w:ŵ y:ýÿŷ z:źżž е:ё и:й ь:ъ
  """

// These are on ü's key, where it has one.
pub const marked_umlauts = "ǖǘǚǜ"

// Returns the pairs in one of the lists above.
pub fn entries(list: Str) -> List<(Char, List<Char>)> {
  list.words().map(entry => (entry.char_list()[0], copy entry.char_list()[2..]))
}

pub fn neighbors(keyboard: Keyboard) -> Map<Char, List<Char>> {
  Map.of_pairs(entries(touching(keyboard)))
}

// Returns each letter that the keyboard has, and the key that it's on.
pub fn letters(keyboard: Keyboard) -> Map<Char, Char> {
  var found = Map.of(neighbors(keyboard).keys(), key => (key, key))
  if found.has('ü') {
    for letter in marked_umlauts.chars { found[letter] = 'ü' }
  }

  for (base, accented) in entries(held) {
    if not found.has(base) { continue }
    for letter in accented { _ = found.get_or_insert(letter, base) }
  }

  found
}
