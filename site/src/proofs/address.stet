part of address

proof fn untagged_is_clean(query: [u8]) {
  claim if is_spelled(query) { is_clean_query(untagged(query)) }

  if is_spelled(query) {
    parameters_are_spelled(query)
    joined_parameters_are_clean(query.parts('&').filter(parameter => not is_tag(parameter)))
  }
}

proof fn parameters_are_spelled(query: [u8]) {
  require is_spelled(query)
  claim every parameter in query.parts('&') { is_spelled(parameter) and not parameter.has('&') }

  if query.find('&') is some(at) { parameters_are_spelled(query[at + 1..]) }
}

proof fn joined_parameters_are_clean(parameters: [List<u8>]) {
  require every it in parameters { is_spelled(it) and not it.has('&') and not is_tag(it) }
  claim is_clean_query(parameters.join("&"))

  if parameters.last() is some(last) {
    earlier = parameters[..parameters.size - 1]
    joined_parameters_are_clean(earlier)
    joined_is_spelled(earlier.join("&"), ['&'])
  }
}

proof fn clean_query_stays(query: [u8]) {
  require is_clean_query(query)
  claim untagged(query) == query
}

proof fn encoded_is_spelled(address: Address) {
  spec path = address.parts.join("")
  claim is_tidy(path) and is_harmless(path)
  claim is_spelled(path + ['?'] + address.query) and is_harmless(path + ['?'] + address.query)

  parts_make_a_tidy_path(address.parts)
  joined_is_spelled(path, ['?'])
}
