# Night Rounds Among Hippos

Paints a lake of hippos at night, as SPEC.md describes.
