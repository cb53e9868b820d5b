<style>
  text { font-family: Georgia, 'DejaVu Serif', serif; font-size: 13px; fill: #a39d90 }
  .title { font-size: 28px; fill: #f3ecdc }
  .label { font-size: 17px; fill: #f3ecdc }
  .caption { text-anchor: middle }
</style>
