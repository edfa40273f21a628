// How a relative is shown, in their own color.
import avatar { Avatar }

pub view Face(name: Str, color: Int) {
  <Avatar name={name} class="face color-{color}" title={name}/>
}

pub view NameTag(name: Str, color: Int) {
  <span class="name-tag"><Face name={name} color={color}/><strong>{name}</strong></span>
}
