// Eight children live in Leeds and Oslo by turns, and York has twenty tops of each size.
export const today = "2027-01-09"

const [leeds, oslo, york] = [1, 2, 3]
const byId = records => records.map(record => [record.id, record])
const numbered = (count, make) => Array.from({ length: count }, (_, at) => make(at))

export function bigFamily({ hasLunch = false, tops = 300 } = {}) {
  return {
    households: byId(["Leeds", "Oslo", "York"].map((name, at) => (
      { id: at + 1, name, climate: "northern" }
    ))),
    children: byId(numbered(8, at => ({
      id: at + 1,
      name: `Child ${at + 1}`,
      born: `${2019 + at}-06-01`,
      household: at % 2 === 0 ? leeds : oslo,
      needs: [],
    }))),
    items: byId(numbered(tops, at => ({
      id: at + 1,
      name: `Top ${at + 1}`,
      kind: "top",
      color: "red",
      size: 62 + 6 * Math.floor(at * 15 / tops),
      season: "all_year",
      owner: york,
      terms: "gift",
      first_place: { household: york },
    }))),
    gatherings: byId(hasLunch ? [{ id: 1, name: "Lunch", on: today, guests: [leeds, oslo, york] }] : []),
  }
}
