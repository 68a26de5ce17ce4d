// The files that the rules are exported in.
import csv
import ./expression { expression, target }
import ./rules { Rule }
import ./wording { final_slash_of, kind_of, sides_of }

pub table Format | label: Str    | file_name: Str {
  apache         | "Apache"      | "redirects.htaccess"
  nginx          | "nginx"       | "redirects.conf"
  spreadsheet    | "Spreadsheet" | "redirects.csv"
}

pub fn Format.write(self, rules: [Rule]) -> Text {
  match self {
    :apache => apache(rules)
    :nginx => nginx(rules)
    :spreadsheet => spreadsheet(rules)
  }
}

// The number of the first rule that may be too long for its server to read.
pub fn Format.first_overlong(self, rules: [Rule]) -> Int? {
  limit = try max_line_size(self)
  1 + (try rules.find_where(rule => @write([rule]).lines().any(line => line.size > limit)))
}

// Apache's limit is for a line of .htaccess. nginx's is for each parameter, so this errs early.
table max_line_size(format: Format) -> Int? {
  :apache      => 8190
  :nginx       => 4095
  :spreadsheet => none
}

fn apache(rules: [Rule]) -> Text {
  var text = "# Put this at the top of the .htaccess file in the site's top folder.\n"
  text.add("# The first rule that matches decides, so keep them in this order.\nRewriteEngine On\n")
  for index, rule in rules {
    text.add("\nRewriteCond %\{THE_REQUEST} \"^\\S+\\s{expression(rule, `\s`)}\"\n")
    text.add(match target(rule, "%") {
      some(to) => "RewriteRule ^ \"{to}\" [R=301,L,NE,QSD]\n"
      // This skips only our own rules, since the site's may be what serves the page.
      none => "RewriteRule ^ - [S={rules.size - index - 1}]\n"
    })
  }

  text
}

const nginx_top = """
  # Include this file in the http block, and put this line in the site's server block:
  #   if ($forward_to) \{ return 301 $forward_to; }
  # The first rule that matches decides, so keep them in this order.
  map $request_uri $forward_to \{
    default "";
  """

fn nginx(rules: [Rule]) -> Text {
  lines = rules.map(rule => "  \"~^{expression(rule, "$")}\" \"{target(rule, "$") else ""}\";\n")
  "{nginx_top}\n{lines.join("")}}\n"
}

// It has a column for the final slash only if some rule catches both forms.
fn spreadsheet(rules: [Rule]) -> Text {
  var sheet = csv.Writer.for_people(',')
  width = if rules.any(rule => rule.catches_both_forms()) { 5 } else { 4 }
  headings: List<Text> = ["Order", "Kind", "From", "To", "Final slash"]
  sheet.write_row(headings[..width])
  for index, rule in rules {
    (from, to) = sides_of(rule)
    sheet.write_row(["{index + 1}", kind_of(rule), from, to, final_slash_of(rule)][..width])
  }

  sheet.take_text()
}
