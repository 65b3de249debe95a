// The words are listed again here, so that one which is lost or moved in the code's table shows.
import ./dialect { Dialect }
import ./history { replay }
import ./notebooks { Notebook, read_notebook }

table terms_for(detail: Detail) -> Str {
  :bands         => "band,bands,banded,minis"
  :chains        => "chain,chains"
  :reverse_bands => "reverse band,reverse bands"
  :slingshot     => "slingshot,sling shot"
  :short_range   => "board,boards,blocks,pins"
  :suit          => "suit,shirt,briefs,equipped"
  :gear          => "belt,wraps,knee wraps,wrist wraps,sleeves,knee sleeves,straps,chalk"
  :technique     => "pause,paused,tempo,tng,hook grip"
  :effort        => "@8,rpe 8.5,@ rpe 10"
  :comment       => "easy,got it,no spot,no help,unassisted"
  :unknown       => "no lift,Joe took it"
}

fn notebook_with(remark: Str) -> Notebook {
  read_notebook("3/4/19 bench 405x1 {remark}", Dialect {})
}

test "each detail is reported, and only a harmless one leaves a record" {
  detail = each(Detail.all)
  for term in terms_for(detail).split(',') {
    notebook = notebook_with(term)
    expect notebook.findings.map(found => found.topic) == [:detail(detail)]

    set = replay(notebook.sessions, :kg)[0][0].sets[0]
    expect set.is_record == (detail is :gear | :technique | :effort | :comment)
    expect (set.outcome is :assisted) == (detail is :reverse_bands | :slingshot)
  }
}

test "gear that he went without is only a comment" {
  detail = each(Detail.all.filter(kind => kind is not :effort | :comment | :unknown))
  negation = each("no", "without", "w/o")
  for term in terms_for(detail).split(',') {
    expect notebook_with("{negation} {term}").sessions == notebook_with("easy").sessions
  }
}
