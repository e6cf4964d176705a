# plow

Dispatches a county's snowplows until every lane is cleared once.
