{{guNa}} is defined by {{adeG guNaH 1.1.2}}, and every {{dhAtu}} may take {{guNa}}.

{{from: slp1}}
These came from a digital edition: {{kartari Sap}} and {{guRa}}.
{{from:}}

{{guNa}} is blocked in some forms of a {{dhAtu}}.
