# netgrow

A Stet package that grows synthetic networks with hubs and cliques, as SPEC.md describes.
