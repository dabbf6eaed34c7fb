// A design as the query of an address, which anyone may have changed or cut short.
import ./design { Design, Glaze, Name }
import ./shape { Shape }

pub type Reading = no_link | broken | design(Design)

const fields = ["name", "shape", "glaze"]

// The glaze comes last, since a name or a number that was cut short could pass for a whole one.
pub fn query_for(design: Design) -> Text {
  "name={design.name.percent_encode()}&shape={design.shape.code()}&glaze={design.glaze.name}"
}

// Other parameters are ignored, since apps add their own to the links that people send.
pub fn read_query(query: Str) -> Reading {
  if fields.all(field => values_of(field, query).is_empty()) { return :no_link }
  :design(design_in(query) else return :broken)
}

fn design_in(query: Str) -> Design? {
  Design {
    name: try Name.of(try only_value_of("name", query)),
    shape: try Shape.from_code(try only_value_of("shape", query)),
    glaze: try Glaze.from_name(try only_value_of("glaze", query)),
  }
}

// The usual readers of a query mend a bad escape, and choose between repeated values.
fn only_value_of(field: Str, query: Str) -> Text? {
  [value] = values_of(field, query) else return none
  value.percent_decode(plus_is_space: true)
}

fn values_of(field: Str, query: Str) -> List<Text> {
  var values = List<Text>()
  for pair in query.split('&') {
    (name, value) = pair.cut('=')
    if name == field { values.push(value else "") }
  }

  values
}
