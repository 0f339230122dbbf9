import ../rules/fates { Crew, Outcome }
import ../rules/record { Plan }
import ../rules/strains { ByStrain, Strain, by_strain }

// A slug of one strain, with this many in the stalk, as spores and on the trail.
fn fruited(strain: Strain, stalk: Int, spores: Int, trail: Int) -> Outcome {
  var crew = Crew()
  for k in 0..trail + spores + stalk {
    crew.join(strain, if k < trail + spores { 0 } else { 100 }, 0)
  }

  for _ in 0..trail { _ = crew.leave(0) }
  crew.fruit()
}

test "the file has a line for each strain in each generation that has ended, in order" {
  var book = Logbook()
  var first = Record()
  var second = Record(plan: Plan { generations: 1, has_wild_spores: false })
  first.found(ByStrain { values: [1000, 2000, 3000] }, strains.usual_willingness)
  for _ in 0..2 { first.add_fruiting(fruited(:generous, 20, 30, 4)) }
  first.add_fruiting(fruited(:generous, 1, 9, 0))
  first.end_generation(ByStrain { values: [7, 8, 0] }, 100, by_strain(_ => 50))
  book.keep(Run { setup: :opening(6) }, first)

  first.touch()
  first.end_generation(by_strain(_ => 3), 200, by_strain(_ => 50))
  first.add_fruiting(fruited(:fair, 5, 5, 5))
  book.keep(Run { setup: :opening(6) }, first)

  second.add_fruiting(fruited(:cheat, 0, 11, 1))
  second.end_generation(by_strain(_ => 0), 100, by_strain(_ => 50))
  book.keep(Run { number: 4 }, second)

  expect book.as_csv() == """
    run,dish,wild,generation,strain,willingness,founders,joined,stalk,spores,rotted,trail,survivors,stood,buckled,touched
    1,6,yes,1,Generous,65,1000,118,41,69,9,8,7,2,1,no
    1,6,yes,1,Fair,40,2000,0,0,0,0,0,8,2,1,no
    1,6,yes,1,Cheat,2,3000,0,0,0,0,0,0,2,1,no
    1,6,yes,2,Generous,50,22,0,0,0,0,0,3,0,0,yes
    1,6,yes,2,Fair,50,23,0,0,0,0,0,3,0,0,yes
    1,6,yes,2,Cheat,50,15,0,0,0,0,0,3,0,0,yes
    4,1,no,1,Generous,65,0,0,0,0,0,0,0,0,1,no
    4,1,no,1,Fair,40,0,0,0,0,0,0,0,0,1,no
    4,1,no,1,Cheat,2,0,12,0,11,11,1,0,0,1,no

    """
}
