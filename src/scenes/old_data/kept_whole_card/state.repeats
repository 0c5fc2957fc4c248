’–E*pÈŸ¶Ñq×€Å{ëŸ(n1JsªQß~ŠëD_